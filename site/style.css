@import "stet/look";

@palette { color: #b4432f; gray: warm }

:root {
  --font-sans: "Iowan Old Style", "Palatino Linotype", Palatino, Georgia, "Liberation Serif", serif;
  --font-heading: var(--font-sans);
  --font-size: 17px;
  --radius: 10px;
  --night: #15121f;
  --paper: #f6ead0;
  --ink: #33231a;
  --faded-ink: #6f5943;
  --cheese: #f6c445;
  --bad: #a5301f;
  --good: #2c6b3c;
  font-variant-numeric: lining-nums;
}

body { background: var(--night) }

/* Each mouse has the same colors wherever it's drawn. */
.mouse-bramble { --fur: #b97a4b; --belly: #ecd0a8; --cloth: #c2412f }
.mouse-pip { --fur: #e9dfd2; --belly: #fffaf1; --cloth: #37834f }
.mouse-you { --fur: #d9a85f; --belly: #f9e9c6; --cloth: #2f72b5 }
.mouse-nettle { --fur: #aaa5a6; --belly: #e4e0dd; --cloth: #8552a3 }
.mouse-sloe { --fur: #6f6e85; --belly: #b4b2c4; --cloth: #a5620c }

@media (prefers-reduced-motion: reduce) {
  *, ::before, ::after { animation: none !important; transition: none !important }
}
