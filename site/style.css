@import "stet/look";

@palette { color: #f4c873; gray: cool }

body { margin: 0; background: #050b18 }
main { position: fixed; inset: 0; overflow: clip }
#sky { display: block; width: 100%; height: 100% }
