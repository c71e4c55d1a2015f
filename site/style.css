@import "stet/look";

@palette { color: #f5b92e; gray: cool }

/* It's a night game, so the page is dark on every device. */
:root {
  color-scheme: dark;
  --font-heading: Rockwell, "Rockwell Nova", "Roboto Slab", "DejaVu Serif", Georgia, serif;
  --night: #10152e;
  --panel: #222b58;
  --soft: #c3c9e8;
  --ink: #1b2140;
  --chalk: #fffaf0;
  --brass: #ffc93c;
  --scarlet: #d8333f;
  --alarm: #ff6fb5;
  --spotlight: #a5f0ff;
}

body, main.dark {
  --accent: var(--panel);
  --font-size: 15px;
  background: var(--night);
  font-size: var(--font-size);
}

.eyebrow, h3 {
  margin: 0;
  color: var(--brass);
  font: 700 0.78rem var(--font-sans);
  letter-spacing: 0.09em;
  text-transform: uppercase;
}

/* The buttons beside the field. */
button.panel { background: var(--panel) }
button.panel:hover:enabled { background: #323d78 }

dialog {
  --background: var(--panel);
  --card: var(--panel);
  --popover: var(--panel);
  --border: #3d4884;
  --muted: #2b356b;
  --secondary: #3d4884;
  width: min(36rem, 100% - 1rem);
  max-width: none;
  background: var(--panel);
}

/* The band and the crowd share these. */
.skin-0 { fill: #f3c9a5 }
.skin-1 { fill: #9c6642 }
.skin-2 { fill: #e0aa7c }
.skin-3 { fill: #c08252 }

@media (prefers-reduced-motion: reduce) {
  svg * { animation: none !important; transition: none !important }
}
