.notebook {
  overflow-y: auto;
  border-left: 0.6rem solid #6f2a22;
  border-radius: 3px 10px 10px 3px;
  outline: none;
  background: #fdf9ee;
  box-shadow: inset 0.6rem 0 0.6rem -0.5rem #0004, 0 0.5rem 1.5rem #0007;

  > section { padding: 0.85rem 1.1rem; border-bottom: 1px solid var(--rule) }
  > section:last-child { border-bottom: 0 }
  header { display: flex; align-items: baseline; justify-content: space-between }
  p { margin: 0.35rem 0 0; line-height: 1.35 }
  ol, ul { margin: 0; padding: 0; list-style: none }

  h3 {
    margin: 0 0 0.3rem;
    color: var(--pencil);
    font-size: 0.78rem;
    letter-spacing: 0.12em;
    text-transform: uppercase;
  }

  .next-step { background: #f5c5311f }
  .next-step h3 { color: var(--ink); font-size: 1.2rem; letter-spacing: 0; text-transform: none }
}

.choices {
  display: grid;
  gap: 0.35rem;
  margin-top: 0.35rem;

  button { justify-content: start; height: auto; padding-block: 0.4rem; text-align: start; white-space: normal }
  button:enabled { border: 1px solid #d8c38a; background: #fffdf6; color: var(--ink) }
  button.hinted, button:enabled:hover { background: var(--tape) }
}

.measurements li, .lengths li { display: flex; justify-content: space-between; gap: 1rem; margin: 0; padding: 0.1rem 0 }

.notebook .footnote { color: var(--pencil); font-size: 0.85rem; font-style: italic }

.wardrobes {
  > li { display: flex; flex-wrap: wrap; align-items: center; gap: 0 0.4rem; min-height: 1.7rem; margin: 0 }
  .wardrobe-depth { flex: 1; line-height: 1.1; text-align: end; color: var(--pencil); font-style: italic }
  .is-cleared .wardrobe-room { color: var(--pencil); text-decoration: line-through }
  .is-certain > span { color: var(--red-ink); font-weight: 700 }
}

.why {
  flex-basis: 100%;
  margin-bottom: 0.3rem;
  padding: 0.3rem 0.6rem;
  border-left: 3px solid var(--tape);
  background: #f5c5311f;

  .link { margin-top: 0.3rem; font-size: 0.9rem }
}

.lengths li { padding: 0; font-size: 0.92rem; line-height: 1.25 }
.lengths b { white-space: nowrap }
.lengths + ol .sum:first-child { margin-top: 0.35rem; border-top: 1px dashed var(--rule) }

.untaken {
  padding: 0 0.35em;
  border: 1px dashed;
  border-radius: 1em;
  color: var(--further);
  font-size: 0.75rem;
  white-space: nowrap;
}

.report {
  h4 { margin: 0.7rem 0 0.2rem; font-size: 1rem }
  header + h4, header + .proof h4 { margin-top: 0.1rem }
  .proof .footnote { margin: 0 0 0.25rem }
  .progress li { flex-wrap: wrap; row-gap: 0 }
  .progress small { flex-basis: 100%; padding-left: 0.8rem; color: var(--red-ink); font-style: italic }
}

.sum {
  margin: 0;
  animation: appear 0.8s;

  & + & { margin-top: 0.7rem; padding-top: 0.5rem; border-top: 1px dashed var(--rule) }
  small { display: block; margin-top: 0.2rem; color: var(--pencil); line-height: 1.3 }
  &.short strong { color: var(--red-ink) }
}

.bar {
  display: flex;
  font-size: 0.88rem;
  font-weight: 700;
  text-align: center;

  span { flex-basis: 0; outline: 1px solid; outline-offset: -1px }
  .bar-tape { outline-color: #a87d0d; background: var(--tape); color: #2a2105 }

  .bar-missing {
    background: repeating-linear-gradient(135deg, #fbe9df 0 4px, #eebdb1 4px 6px);
    color: var(--red-ink);
  }
}

.wardrobes .small { height: 1.5rem; min-height: 0; margin-block: 0.1rem; padding: 0 0.4rem }
.wardrobes .small:not(.primary) { border: 1px solid var(--rule); background: none }
.wardrobes .small:not(.primary):hover { border-color: var(--oak) }
.wardrobes .small[aria-expanded="true"] { background: var(--tape) }

/* A whole tape's worth of lengths has to fit under the sketch on a phone. */
@media (max-width: 56rem) {
  .wardrobe-depth, .lengths li { font-size: 0.88rem }
  .lengths li { line-height: 1.2 }
}

@media (pointer: coarse) {
  .wardrobes .small { height: 2.1rem; margin-block: 0.15rem }
  .why .link { min-height: 2.1rem }
}

.way-back { display: grid; padding: 0.4rem; border-bottom: 1px solid var(--rule) }
.way-back button { white-space: normal }

.next-step .row { margin-top: 0.7rem }
.next-step .row button:not(.primary), .way-back button { border: 1px solid #d8c38a; background: #fffdf6 }
