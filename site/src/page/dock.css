.dock { pointer-events: none }

.glass { display: grid; grid-template-columns: minmax(0, 1fr); gap: 6px; padding: 8px 10px; pointer-events: auto }

.days { display: flex; justify-content: space-between; gap: 2px; padding: 2px; overflow-x: auto; scrollbar-width: none }
.days button { flex: none; border-radius: 99px }
.days button[aria-pressed="true"] { background: var(--gold); color: #20180a }

.sun { display: flex; align-items: center; gap: 10px; padding-left: 10px }
.sun > :global(svg) { color: var(--gold); font-size: 1.2rem }
.sun button { flex: none }
.height { width: 2.6rem; font-variant-numeric: tabular-nums }
input { flex: 1; min-width: 0; width: 100%; accent-color: var(--gold) }

.mixer {
  display: grid;
  grid-template-columns: repeat(auto-fit, minmax(8.6rem, 1fr));
  gap: 4px 16px;
  max-height: 45dvh;
  overflow-y: auto;
  padding: 4px 10px 6px;
  border-bottom: 1px solid rgb(170 200 255 / 0.16);
}

.mixer label { gap: 0; line-height: 1.25 }
.mixer small { display: block; font-weight: 400; font-size: 0.72rem; color: var(--mist) }

/* While a hint's ring is shown, the dock's height is limited, and warnings may scroll. */
.pointing { display: flex; flex-direction: column }
.pointing .messages { overflow-y: auto }
