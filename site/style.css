@import "stet/look";
@import "./styles/desk.css";
@import "./styles/sketch.css";
@import "./styles/tape.css";
@import "./styles/notebook.css";
@import "./styles/dialogs.css";
@import "./styles/scene.css";

@palette { color: #9c2f26; gray: warm }

:root {
  --baize: #1c2b2a;
  --paper: #f7f0df;
  --ink: #22304a;
  --pencil: #6b655b;
  --red-ink: #a82c23;
  --tape: #f5c531;
  --further: #1a6391;
  --brass: #d8b25f;
  --oak: #80502c;
  --rule: #d9cdb2;
  --radius: 4px;
  --font-size: 16px;
  --font-sans: "Iowan Old Style", "Palatino Linotype", Palatino, Georgia, "Liberation Serif", serif;
  --font-heading: var(--font-sans);
}

@media (prefers-reduced-motion: reduce) {
  .desk * { animation: none !important; transition: none !important }
}
