@import "stet/look";

@palette { color: #f4c873; gray: cool }

:root {
  --edge: 16px;
  --gold: #f4c873;
  --font-heading: "Iowan Old Style", "Palatino Linotype", Palatino, Georgia, serif;
}

body { margin: 0; background: #050b18 }
main { position: fixed; inset: 0; overflow: clip }

/* A panel that floats over the sky. */
.glass {
  background: rgb(8 15 32 / 0.84);
  border: 1px solid rgb(170 200 255 / 0.16);
  border-radius: 14px;
  box-shadow: 0 8px 30px rgb(0 0 0 / 0.25);
}
