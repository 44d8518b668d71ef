#!/bin/sh
# Runs site/test/two_plans.py in every house, which takes too long for the gate.
set -e
cd "$(dirname "$0")/.."
stet build
SITE=site/tmp/site python3 site/test/two_plans.py --all
