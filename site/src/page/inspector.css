.inspector { padding: 14px 16px; overflow-y: auto }

.tools { float: right; display: flex; margin: -2px -8px 0 0 }
h2 { margin: 0; font-size: 1.45rem; font-weight: 500 }
h3 { margin: 14px 0 6px; font: 600 0.7rem var(--font-sans); letter-spacing: 0.08em; text-transform: uppercase }
p { margin: 8px 0 0 }
h3, small, .kind, .story, .unnamed { color: var(--mist) }
.kind { display: flex; flex-wrap: wrap; align-items: center; gap: 4px 8px; margin-top: 4px; font-size: 0.8rem }

.turntable {
  position: relative;
  margin-top: 10px;
  overflow: hidden;
  border-radius: 10px;
  background: radial-gradient(#172a52, #070d1d 85%);
  cursor: grab;
  touch-action: pan-y;
  user-select: none;
}

.turntable small { position: absolute; bottom: 3px; left: 8px; font-size: 0.68rem; opacity: 0.8 }

@media (prefers-reduced-motion: no-preference) {
  .turntable :global(svg) { animation: approach 0.6s cubic-bezier(0.2, 0.8, 0.2, 1) }
}

@keyframes approach { from { scale: 0.05; opacity: 0 } }

.filters { display: grid; grid-template-columns: 1fr 1fr; gap: 6px; margin-top: 8px }
.filters button[aria-pressed="true"] { background: var(--gold); color: #20180a }

.strands { display: grid; gap: 3px }
.strands button { position: relative; display: flex; align-items: baseline; justify-content: space-between; padding: 4px 8px; border-radius: 6px }
.strands button:hover { background: rgb(255 255 255 / 0.07) }
.strands button[aria-pressed="true"] { box-shadow: inset 0 0 0 1px var(--gold) }
.bar { position: absolute; inset: 0 auto 0 0; border-radius: 6px; background: rgb(140 180 255 / 0.18) }
.unnamed { font-style: italic }
.name { flex: 1 0 auto; text-align: start }
.path { margin-inline: 8px; font-size: 0.75rem; text-align: end }
.add { margin-right: 10px; color: var(--gold) }
.news { display: flex; align-items: center; gap: 6px; padding: 3px 10px; border-radius: 8px; background: var(--gold); color: #20180a; font-weight: 600 }
