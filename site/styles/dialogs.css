dialog {
  background: #fdf9ee;
  color: var(--ink);

  > header { display: flex; align-items: center; justify-content: space-between; gap: 1rem }
  h2 { font-size: 1.5rem; font-style: italic; font-weight: 400 }
}

dialog:is(.album, .help, .discovery) h2 { margin: 0 }

dialog.album {
  width: min(60rem, 94vw);
  max-width: none;

  > header { flex-wrap: nowrap; align-items: start }
  > header button { flex: none }
}

.houses { display: grid; grid-template-columns: repeat(4, minmax(0, 1fr)); gap: 0.9rem }

.house {
  display: grid;
  align-content: start;
  gap: 0;
  padding: 0.5rem;
  border: 1px solid var(--rule);
  background: var(--paper);
  text-align: center;

  svg { width: 100%; height: auto; aspect-ratio: 12 / 7; margin-bottom: 0.4rem }
  small, .unaided { color: var(--pencil); font-size: 0.9rem }
  &:hover, &[aria-current] { border-color: var(--red-ink); box-shadow: 0 2px 8px #0003 }
}

.thumbnail { fill: #fdf9ee; stroke: var(--pencil); stroke-width: 7 }

@media (max-width: 40rem) {
  .houses { grid-template-columns: repeat(2, minmax(0, 1fr)); gap: 0.5rem }
}

dialog.help {
  width: min(36rem, 94vw);

  h2, h3 { outline: none }
  h3 { scroll-margin-top: 1rem; font-size: 1.2rem; font-style: italic; font-weight: 400 }
  p { line-height: 1.35 }
  li { margin-bottom: 0.5rem; line-height: 1.35 }
}

.example {
  display: block;
  width: 100%;
  max-width: 22rem;
  margin: 0.6rem auto;

  text { text-anchor: middle; dominant-baseline: central }
  .example-void { fill: #fbe9df; stroke: var(--red-ink); stroke-dasharray: 4 3 }
  .example-note { fill: var(--red-ink); font-size: 14px; font-style: italic }
}
