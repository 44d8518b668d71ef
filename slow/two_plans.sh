#!/bin/sh
# Has site/test/two_plans.py play every house in full, which takes too long for the gate.
set -e
cd "$(dirname "$0")/.."
stet build
SITE=site/tmp/site python3 site/test/two_plans.py --all
