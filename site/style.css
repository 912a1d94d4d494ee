@import "stet/look";
@import "./layout.css";

@palette { color: #f4c873; gray: cool }

:root {
  --gold: #f4c873;
  --secondary: light-dark(#e4eaf6, #1b2a4d);
  --accent: light-dark(#e4eaf6, #1b2a4d);
  --mist: #b0bfda;
  --font-heading: "Iowan Old Style", "Palatino Linotype", Palatino, Georgia, serif;
}

body { margin: 0; background: #050b18 }
h2 { font-family: var(--font-heading) }
main { position: fixed; inset: 0; overflow: clip; scrollbar-color: #3a4a70 transparent }

/* A panel that floats over the sky. */
.glass {
  background: rgb(8 15 32 / 0.84);
  border: 1px solid rgb(170 200 255 / 0.16);
  border-radius: 14px;
  box-shadow: 0 8px 30px rgb(0 0 0 / 0.25);
}

.rarity { padding: 1px 8px; border: 1px solid; border-radius: 99px; font: 600 0.75rem var(--font-sans) }
.common { color: #a9d3ff }
.uncommon { color: #8fe3b4 }
.rare { color: #d7b0ff }
.legendary { color: var(--gold) }
