header { display: flex; align-items: start; justify-content: space-between; pointer-events: none }

hgroup { text-shadow: 0 1px 8px rgb(0 0 0 / 0.8) }
h1 { margin: 0; font-size: clamp(1.25rem, 3vw, 1.7rem); font-weight: 500 }
.progress { margin: 0; color: #d3def2; font-size: 0.8rem; font-variant-numeric: tabular-nums }

button { height: 2.6rem; padding-inline: 14px; pointer-events: auto }
button:hover { border-color: var(--gold) }
.count { color: var(--gold) }
