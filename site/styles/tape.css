/* The tape on the sketch, the controls that lay it, and the gauge of how much is left. */
.tape, .reading, .offered, .end-wall { pointer-events: none }
.tape { fill: none }
.tape-edge, .tape-face { stroke-dasharray: 1; animation: unroll 0.45s ease-out }
.tape-edge { stroke: #a87d0d; stroke-width: 5.4 }
.tape-face { stroke: var(--tape); stroke-width: 4.2 }
.tape-ticks { stroke: #5b4407; stroke-width: 3; stroke-dasharray: 0.7 9.3; animation: appear 0.9s }
.preview .tape { opacity: 0.75 }
.end-wall { fill: #2f86b8 }
.offered { fill: none; stroke: #a87d0d; stroke-width: 1.4; stroke-dasharray: 4 4 }

.reading {
  animation: appear 0.7s;

  rect { fill: var(--tape); stroke: #7c5c08 }
  text { fill: #2a2105; font-size: 13px; font-weight: 700 }
}

.lit .tape-edge { stroke: #5b4407; stroke-width: 8 }
.lit .tape-face { stroke-width: 5.6 }
.lit { filter: drop-shadow(0 0 5px #ff9d00) }
.dimmed { opacity: 0.25 }

/* A run that wasn't taken is a broken line, and its label is a hollow ring. */
.tape.further {
  .tape-edge, .tape-face { display: none }
  .tape-ticks { stroke: var(--further); stroke-width: 6; stroke-dasharray: 12 7 }
}

.reading.further rect { rx: 9px; fill: #fff; stroke: var(--further); stroke-width: 2; stroke-dasharray: 4 2 }
.lit.further { filter: drop-shadow(0 0 5px #4db5f0) }

.sketch [role="button"] { cursor: pointer; outline: none }

.room-button {
  fill: transparent;
  transition: fill 0.15s;

  &:hover { fill: #f5c53126 }
  &[aria-pressed="true"] { fill: #f5c53147 }
  &:focus-visible { stroke: var(--red-ink); stroke-width: 3 }
}

.handle {
  animation: appear 0.2s;

  circle { fill: var(--tape); stroke: var(--ink); stroke-width: 1.5; transition: scale 0.12s }
  path { fill: none; stroke: var(--ink); stroke-width: 2; stroke-linecap: round; stroke-linejoin: round }
  &.hinted { animation: beckon 0.7s infinite alternate }
  &.hinted circle, &:hover circle { scale: 1.15 }
  &:focus-visible circle { stroke: var(--red-ink); stroke-width: 3.5 }
}

.gauge { display: flex; align-items: center; gap: 0.6rem }

.gauge-tape {
  display: flex;
  align-items: center;

  &::before {
    content: "";
    z-index: 1;
    flex: none;
    width: 2em;
    height: 2em;
    margin-right: -0.15em;
    border-radius: 50%;
    background: radial-gradient(var(--brass) 17%, #4e2d16 21%, var(--oak) 58%, var(--brass) 62%);
  }

  i {
    width: 1.4em;
    height: 0.85em;
    border: 1px solid #7c5c08;
    border-left: 0;
    background: repeating-linear-gradient(90deg, #0000 0 3px, #7c5c08 3px 4px) 0 0 / 100% 35% no-repeat var(--tape);
  }

  .spent { border: 1px dashed #a99c80; border-left: 0; background: none }
}

@keyframes unroll {
  from { stroke-dashoffset: 1 }
}

@media (max-width: 56rem) {
  .gauge { max-width: 100%; font-size: 0.9rem; white-space: nowrap }
  .gauge-tape { min-width: 0; font-size: 0.6rem }
}
