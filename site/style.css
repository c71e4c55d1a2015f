@import "stet/look";

@palette { color: #f5b92e; gray: cool }

/* It's a night game, so the page is dark on every device. */
:root {
  color-scheme: dark;
  --font-heading: Rockwell, "Rockwell Nova", "Roboto Slab", "DejaVu Serif", Georgia, serif;
  --night: #10152e;
  --panel: #1a2145;
  --ink: #1b2140;
  --chalk: #fffaf0;
  --brass: #ffc93c;
  --scarlet: #d8333f;
  --alarm: #ff8a4c;
}

body {
  background: var(--night);
}
