.book { width: 66rem; max-width: calc(100vw - 1.5rem); padding: 0 20px 16px; background: #0b1429 }

header { position: sticky; top: 0; z-index: 1; display: flex; align-items: center; gap: 14px; padding: 14px 0 10px; background: inherit }
h2 { flex: none; margin: 0; font-size: 1.6rem; font-weight: 500 }
.tally { flex: 1; margin: 0; color: var(--gold) }

h3 { display: flex; align-items: center; gap: 10px; margin: 18px 0 10px; color: var(--mist); font: 0.85rem var(--font-sans) }

ul { display: grid; grid-template-columns: repeat(auto-fill, minmax(max(8.5rem, 22%), 1fr)); gap: 10px; margin: 0; padding: 0 }
li { display: flex; flex-direction: column; gap: 6px; margin: 0; padding: 12px; border: 1px dashed rgb(170 200 255 / 0.25); border-radius: 12px }
li.found { border-style: solid; background: radial-gradient(#1a2f5c, #0d1832 85%) }
li :global(svg) { max-height: 8rem }
h4 { margin: 0; font: 1.05rem var(--font-heading) }
.found h4 { color: var(--gold) }
li p { margin: auto 0; color: var(--mist); font-size: 0.82rem }
li button { align-self: start }

footer { margin-top: 16px }
