/* The page is a desk, with the sketch on the left and the notebook on the right. */
body {
  background: radial-gradient(ellipse at 40% 20%, #33494420, #0006), var(--baize);
}

.desk {
  display: grid;
  grid-template: auto minmax(0, 1fr) / minmax(0, 1fr);
  gap: 0.75rem;
  height: 100dvh;
  min-height: 36rem;
  max-width: 100rem;
  margin: auto;
  background: none;
  padding: 0.75rem 1.5rem 1.25rem;
  color: var(--ink);
  font-variant-numeric: lining-nums;
}

.masthead {
  display: flex;
  align-items: center;
  gap: 0.5rem;
  color: var(--paper);

  h1 { margin: 0 auto 0 0; font-size: 1.6rem; font-weight: 400; color: inherit }

  button { border: 1px solid #f7f0df40; background: none; color: inherit }
  button:hover { background: #f7f0df1f }

  .missing {
    padding: 0 0.3em;
    border: 1px dashed var(--brass);
    color: var(--brass);
    font-style: italic;
  }
}

.desk:has(.banner) { grid-template-rows: auto auto minmax(0, 1fr) }

.banners { display: grid; gap: 0.25rem }
.banners:not(:has(.banner)) { display: none }

.banner {
  display: flex;
  align-items: center;
  justify-content: space-between;
  padding: 0.25rem 0.25rem 0.25rem 0.75rem;

  p { margin: 0; line-height: 1.25 }
  button { flex: none }
  label { flex: 1; min-width: 0; gap: 0.15rem; margin: 0 0 0.25rem }
  textarea { min-height: 0; resize: none; word-break: break-all }
}

/* A toast goes over the masthead, where it covers no button. */
.toasts { --toasts-inset: 0 auto auto min(50% - 6rem, 100% - 37rem); width: 12rem }

main {
  display: grid;
  grid-template: minmax(0, 1fr) / minmax(0, 1fr) 24rem;
  gap: 1rem;
}

.drawing-board {
  display: grid;
  grid-template: auto minmax(0, 1fr) / minmax(0, 1fr);
  border-radius: 3px;
  /* The sketch has been folded in four. */
  background:
    linear-gradient(90deg, #0000 47%, #5a3c100d 50%, #fff5 50.1%, #0000 52%),
    linear-gradient(#0000 46%, #5a3c100b 50%, #fff5 50.1%, #0000 53%),
    var(--paper);
  box-shadow: inset 0 0 5rem #a9803a38, 0 0.5rem 1.5rem #0007;

  > header {
    display: flex;
    flex-wrap: wrap;
    align-items: center;
    justify-content: space-between;
    gap: 0.25rem 1rem;
    padding: 1rem 1.5rem 0;
  }

  h2 { margin: 0; font-size: 1.7rem; font-style: italic; font-weight: 400 }
}

.sheet { position: relative }

.compass {
  position: absolute;
  bottom: 0.75rem;
  left: 1.25rem;
  width: 2.5rem;
  fill: none;
  stroke: var(--pencil);
  pointer-events: none;

  .needle, text { fill: var(--pencil); stroke: none; font-size: 13px; text-anchor: middle }
}

@media (max-width: 56rem) {
  .desk { height: auto; padding: 0.5rem }
  .masthead h1 { font-size: 1.15rem }
  .toasts { --toasts-inset: 0 auto auto 0.5rem }
  .masthead { gap: 0.3rem }
  .masthead button { flex: none; width: 2.5rem; padding: 0 }
  .masthead button span { display: none }
  main { grid-template: auto / minmax(0, 1fr); gap: 0.5rem }
  .drawing-board > header { padding: 0.6rem 0.75rem 0 }
  .drawing-board h2 { font-size: 1.3rem }
  .sheet { height: min(100vw, 56dvh) }
  .drawing-board > header { flex-direction: column; align-items: start }
  .sheet .zoomable { overflow: visible }
  .sheet .zoomable-buttons { inset: -3.5rem 0.5rem auto auto }
  .compass { left: 0.4rem; bottom: 0.3rem; width: 1.5rem }
}

/* On a phone that's tall enough, the sketch stays in sight while the notebook scrolls. */
@media (max-width: 56rem) and (min-height: 30rem) {
  .desk { height: 100dvh; min-height: 0 }
  main { grid-template-rows: auto minmax(0, 1fr) }
  .sheet { height: min(92vw, 44dvh) }
}

/* In a short, wide window, the two are side by side, and only the notebook scrolls. */
@media (orientation: landscape) and (min-width: 34rem) and (max-height: 37.9rem) {
  .desk { height: 100dvh; min-height: 0 }
  main { grid-template: minmax(0, 1fr) / minmax(0, 1fr) min(24rem, 46%) }
  .sheet { height: auto }
}
