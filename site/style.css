@import "stet/look";

@palette { color: #b4432f; gray: warm }

:root {
  --font-sans: "Iowan Old Style", "Palatino Linotype", Palatino, Georgia, "Liberation Serif", serif;
  --font-heading: var(--font-sans);
  --font-size: 1.06rem;
  --radius: 10px;
  --night: #15121f;
  --paper: #f6ead0;
  --ink: #33231a;
  --faded-ink: #6f5943;
  --cheese: #f6c445;
  --bad: #a5301f;
  --good: #2c6b3c;
  font-variant-numeric: lining-nums;

  /* The whole table grows with a large window. */
  font-size: clamp(100%, min(1.2vw, 2vh), 170%);
}

body { background: var(--night) }

/* Each mouse has the same colors wherever it's drawn. */
.mouse-bramble { --fur: #b97a4b; --belly: #ecd0a8; --cloth: #c2412f }
.mouse-pip { --fur: #e9dfd2; --belly: #fffaf1; --cloth: #37834f }
.mouse-you { --fur: #d9a85f; --belly: #f9e9c6; --cloth: #2f72b5 }
.mouse-nettle { --fur: #aaa5a6; --belly: #e4e0dd; --cloth: #8552a3 }
.mouse-sloe { --fur: #6f6e85; --belly: #b4b2c4; --cloth: #a5620c }

/* A prompt is whatever the panel is asking, with its main button at the bottom. */
.prompt { display: flex; flex: 1; flex-direction: column; align-items: stretch; gap: 0.7rem }
.prompt > * { margin: 0 }
.prompt h2 { font-size: 1.5rem; line-height: 1.15; letter-spacing: 0 }
.prompt p { line-height: 1.35 }
.prompt .aside { color: var(--faded-ink); font-size: 0.92rem }
.prompt button:not(.primary) { border: 1px solid #b99f73; background: #fffaf0b0; font-size: 1rem }
.prompt button:not(.primary):hover { background: white }

.prompt > .primary {
  flex: none;
  width: 100%;
  min-height: 3rem;
  margin-top: auto;
  font-size: 1.1rem;
  font-weight: bold;
}

@media (max-width: 990px) {
  .prompt { gap: 0.45rem }
  .prompt h2 { font-size: 1.25rem }
}

@media (prefers-reduced-motion: reduce) {
  *, ::before, ::after { animation: none !important; transition: none !important }
}
