/* The sketch. Lengths here are in the SVG's units, ten to a foot. */
.sketch {
  width: 100%;
  height: 100%;
  user-select: none;

  text { text-anchor: middle; dominant-baseline: central; pointer-events: none }
}

.pencil { fill: none; stroke: var(--pencil); stroke-width: 1.1; stroke-linecap: round }
.masonry { fill: #d3cab6 }
.inked { fill: var(--ink); animation: appear 0.9s }
.doorway { fill: #f8f1df }

.tint-0 { fill: #f8ecd9 }
.tint-1 { fill: #eef0dc }
.tint-2 { fill: #fbf5e2 }
.tint-3 { fill: #e9efe8 }
.tint-4 { fill: #f6ebe3 }

.courtyard {
  rect { fill: #d3e0b4 }
  path { fill: #a5bf85; stroke: #5f7a48; stroke-linecap: round }
  text { fill: #465c34; font-size: 16px; font-style: italic }
}

.room-name {
  fill: #4b463e;
  font-style: italic;
  stroke: #f8f1df;
  stroke-width: 3.5;
  stroke-linejoin: round;
  paint-order: stroke;
}

.room-size { fill: var(--ink); font-size: 13px; font-style: normal; font-weight: 700 }

.void {
  rect { stroke: var(--pencil); stroke-width: 0.8 }

  text {
    fill: var(--ink);
    font-size: 12px;
    font-weight: 700;
    stroke: var(--paper);
    stroke-width: 4;
    stroke-linejoin: round;
    paint-order: stroke;
  }
}

.chimney-void rect { fill: url(#bricks) }
.cupboard-void rect { fill: url(#shelves) }
.wardrobe-void rect { fill: url(#hatching); stroke: var(--red-ink) }
.wardrobe-void text { fill: var(--red-ink); font-size: 14px; stroke-width: 6 }
.wardrobe-void.innocent rect { fill: #e9e1cf; stroke: var(--pencil); stroke-dasharray: 3 3 }
.wardrobe-void.innocent text { fill: var(--ink); font-size: 12px; stroke: none }

.carcass { fill: var(--oak); stroke: #3f2512; stroke-width: 1.2 }
.joinery { fill: #99653a; stroke: #5b371b; stroke-width: 0.8 }
.knobs { stroke: #b98d2c; stroke-width: 3.5; stroke-linecap: round }
.hearth { fill: #e0d7c6; stroke: var(--pencil) }
.grate { fill: #3c3430 }
.embers { stroke: #f08a3c; stroke-width: 3.5; stroke-linecap: round }
.cupboard-doors { fill: #c9d3c066; stroke: #5f7259 }

.wardrobe {
  &:hover .carcass, &:focus-visible .carcass { stroke: var(--red-ink); stroke-width: 4 }
  &.is-cleared { opacity: 0.4; transition: opacity 0.9s }
  &.is-certain { animation: beckon 1.1s infinite alternate }
  &.is-certain circle { fill: var(--tape) }
}

.tag circle { fill: var(--paper); stroke: #3f2512 }
.tag text { fill: var(--red-ink); font-size: 13px; font-weight: 700 }
.moved { translate: 16px 9px; rotate: 18deg }

.secret-room {
  font-size: 13px;
  font-style: italic;
  animation: appear 1.2s;

  rect { fill: #ffd977; filter: drop-shadow(0 0 9px #ffb52e) }
}

@keyframes beckon {
  to { filter: drop-shadow(0 0 7px #ff9d00) }
}

@keyframes appear {
  from { opacity: 0 }
}
