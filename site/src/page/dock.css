.dock {
  position: absolute;
  inset: auto var(--edge) var(--edge);
  max-width: 43rem;
  margin-inline: auto;
  pointer-events: none;
  anchor-name: --dock;
}

.glass { display: grid; grid-template-columns: minmax(0, 1fr); gap: 6px; padding: 8px 10px; pointer-events: auto }

.days { display: flex; justify-content: space-between; gap: 2px; padding: 2px; overflow-x: auto; scrollbar-width: none }
.days button { flex: none; border-radius: 99px }
.days button[aria-pressed="true"] { background: var(--gold); color: #20180a }

.sun { display: flex; align-items: center; gap: 10px; padding-left: 10px }
.sun > :global(svg) { color: var(--gold); font-size: 1.2rem }
.sun button { flex: none }
.height { width: 2.6rem; font-variant-numeric: tabular-nums }
input { flex: 1; min-width: 0; width: 100%; accent-color: var(--gold) }

.mixer {
  display: grid;
  grid-template-columns: repeat(auto-fit, minmax(8.6rem, 1fr));
  gap: 4px 16px;
  max-height: 45dvh;
  overflow-y: auto;
  padding: 4px 10px 6px;
  border-bottom: 1px solid rgb(170 200 255 / 0.16);
}

.mixer label { gap: 0; line-height: 1.25 }
.mixer small { display: block; font-weight: 400; font-size: 0.72rem; color: var(--mist) }

@media (width <= 40em) {
  .days { display: grid; grid-template-columns: repeat(3, 1fr) }
  .days button { padding-inline: 0 }
}

/* The dock moves over wherever the inspector would reach it. */
@media (40em < width <= 90em) {
  .crowded.mixing { right: 23rem }
}

@media (40em < width <= 90em) and (height <= 43.75em) {
  .crowded { right: 23rem }
}

/* It also leaves room for the caption: beside it in a short window, and above it on a phone. */
@media (40em < width <= 90em) and (height <= 32.5em), (40em < width <= 61.25em) and (height <= 43.75em) {
  .captioned { right: 23rem }
}

@media (width <= 40em) {
  .captioned .mixer { max-height: clamp(3.5rem, 100dvh - 21rem, 45dvh) }
}

/* While a hint's ring is shown, the dock leaves it 64 pixels under the compass. Warnings may scroll. */
.pointing { display: flex; flex-direction: column; max-height: calc(100% - var(--edge) - 7.25rem - 64px) }
.pointing .messages { overflow-y: auto }

@media (width <= 40em) and (height <= 32.5em) {
  .pointing .days { display: flex }
  .pointing .days button { padding-inline: 8px }
  .pointing :global(.advice) { padding-inline: 10px; font-size: 0.8rem; line-height: 1.25 }
  .pointing :global(.advice svg) { display: none }
}
