/* The view behind the wardrobe. Each part rests where its animation ends. */
dialog.discovery {
  /* The picture is 12 by 7, and leaves room below it for the story. */
  width: min(44rem, 94vw, max(22rem, (100dvh - 16.5rem) * 12 / 7));
  max-width: none;
  padding: 0;
  border: 0;

  .story { margin: 0; padding: 1rem 1.5rem 1.4rem; text-align: center; animation: appear 0.8s 2s backwards }
  p { max-width: 32rem; margin: 0.4rem auto 1rem; font-size: 1.1rem }
}

/* In a short, wide window, the story goes beside the picture. */
@media (min-width: 34rem) and (max-height: 34rem) {
  dialog.discovery {
    width: min(96vw, 15rem + (100dvh - 3rem) * 12 / 7, 52rem);

    &[open] { display: grid; grid-template-columns: minmax(0, 1fr) 15rem; align-items: center; gap: 0 }
    .scene { margin: 0 }
    .story { padding: 0.6rem 0.75rem }
    h2 { font-size: 1.25rem }
    p { margin: 0.3rem auto 0.6rem; font-size: 1rem; line-height: 1.3 }
  }
}

.scene { display: block; width: 100% }
.slid { translate: 134px 0; animation: heave 1.8s 0.4s ease-in-out backwards }

.entered {
  visibility: hidden;
  scale: 6;
  transform-origin: 240px 150px;
  animation: step-in 1.5s 2.3s ease-in backwards;
}

.treasure {
  fill: none;
  stroke: #2c190c;
  stroke-width: 2;
  stroke-linecap: round;
  stroke-linejoin: round;

  .wood { fill: var(--oak) }
  .dark { fill: #43291a }
  .pale { fill: #f6ead0 }
  .red { fill: #a83a2c }
  .green { fill: #3f6b5c }
  .gold { fill: #f0c24b }
  .copper { fill: #d2733c }
}

.rocking { rotate: -2deg; animation: rock 1.4s ease-in-out infinite alternate }
.cobweb { fill: none; stroke: #f6ead0; stroke-width: 0.7; opacity: 0.6 }
.mote { fill: #fff6d6; animation: drift 6s ease-in-out infinite alternate }

@keyframes heave {
  from { translate: 0 0 }
  25%, 40% { translate: 14px 0 }
}

@keyframes step-in {
  from { visibility: visible; scale: 1 }
}

@keyframes drift {
  to { translate: 10px -16px; opacity: 0.1 }
}

@keyframes rock {
  to { rotate: 2deg }
}
