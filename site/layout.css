/* Where each panel stands, in each size of window. The sheets beside the views say only how it
   looks. They come later, so the rules here begin with `main` to outrank theirs.

   src/scene/layout.stet reads its numbers from this list as the page is built, so the view keeps a
   spot clear of the inspector at whatever size it's given here. */
:root {
  --wide-edge: 16px;
  --tight-edge: 10px;
  --header-height: 4.5rem;
  --compass-top: 5.5rem;
  --compass-column: 6.2rem;
  --compass-row-bottom: 7.25rem;
  --inspector-width: 21.5rem;
  --inspector-column: calc(var(--inspector-width) + 1.5rem);
  --phone-sky-height: 45%;
  --beacon-size: 56px;
  --beacon-margin: 4px;

  /* The limits between layouts. A media query can't use a variable, so those below repeat the
     numbers, and layout.tests checks that they agree. Panels grow with the font, so most are in em.
     Those that mention the inspector have to grow with it, and the page tests' sweeps say if not. */
  --limit-tiny-width: 22.5em;           /* The header's buttons are cramped. */
  --limit-pinch-width: 480px;           /* There's no room for the zoom buttons. */
  --limit-phone-width: 40em;            /* The inspector can't stand beside the sky. */
  --limit-slim-compass-width: 43.75em;  /* Copy link barely fits between compass and inspector. */
  --limit-icons-width: 48em;            /* Stet's look hides the words of the header's buttons. */
  --limit-slim-caption-width: 48.75em;  /* The caption barely fits between compass and inspector. */
  --limit-narrow-width: 61.25em;        /* The dock reaches the zoom buttons' corner. */
  --limit-advice-width: 68.75em;        /* The advice reaches under the inspector. */
  --limit-dock-width: 90em;             /* The dock reaches under the inspector. */
  --limit-small-screen-height: 520px;   /* A taller window is short only if the text is large. */
  --limit-short-height: 32.5em;         /* The inspector needs the whole height. */
  --limit-low-height: 43.75em;          /* The inspector needs the dock's row. */

  /* Each layout below changes some of these. */
  --edge: var(--wide-edge);
  --above-inspector: var(--header-height);
  --below-inspector: 7rem;
  --dock-gives-way: var(--edge);
}

/* ROOMY. The header is along the top, with the compass on the left, the inspector on the right and
   the caption between them. The dock is along the bottom, with the zoom buttons in the corner.
   Each later layout changes what the earlier ones have left. */
main > header { position: absolute; inset: var(--edge) var(--edge) auto }
main .compass { position: absolute; top: var(--compass-top); left: var(--edge) }
main .magnifier { position: absolute; right: 4px; bottom: 4px; width: 10rem; height: 0 }
main .dock { position: absolute; inset: auto var(--edge) var(--edge); max-width: 43rem; margin-inline: auto; anchor-name: --dock }
main .dock.crowded.mixing { right: var(--dock-gives-way) }

main .inspector {
  position: absolute;
  top: var(--above-inspector);
  right: var(--edge);
  width: var(--inspector-width);
  max-height: calc(100% - var(--above-inspector) - var(--below-inspector));
  anchor-name: --inspector;
}

main .caption {
  position: absolute;
  top: var(--compass-top);
  left: var(--compass-column);
  width: min(22rem, 100% - var(--compass-column) - var(--inspector-column));
}

/* While a hint's ring is shown, the dock leaves it room under the compass. */
main .dock.pointing {
  max-height: calc(100% - var(--edge) - var(--compass-row-bottom) - var(--beacon-size) - 2 * var(--beacon-margin));
}

/* DOCK UNDER THE INSPECTOR. Where the dock has to give way, it leaves the inspector's column. */
@media (40em < width <= 90em) {
  :root { --dock-gives-way: var(--inspector-column) }
}

/* ADVICE UNDER THE INSPECTOR. The inspector stops short of Hint. */
@media (width <= 68.75em) {
  :root { --below-inspector: 9rem }
}

/* LOW. The inspector reaches into the dock's row, so the dock gives way even with the mixer shut. */
@media (height <= 43.75em) {
  :root { --below-inspector: 3.5rem }
  main .dock.crowded { right: var(--dock-gives-way) }
}

/* NARROW OR SHORT. The zoom buttons go beside the header's. They never move as the inspector opens,
   since a zoom can open it between two presses. "Link copied" stands in for the count of rays. */
@media (width <= 61.25em), (height <= 32.5em) {
  main .magnifier { top: calc(var(--edge) + 2.8rem); right: calc(var(--edge) + 17.5rem); bottom: auto }
  main .copier { gap: 0 }
  main .copied { position: absolute; bottom: 0; left: 0; padding-block: 0 }
  main > header:has(.copied) .progress { opacity: 0 }
}

/* ICONS. The header's buttons have no words, so the zoom buttons close up to them. */
@media (width <= 48em) {
  main .magnifier { right: calc(var(--edge) + 8rem) }
  main .copier button { width: 2.25rem; padding-inline: 0 }
}

/* SLIM CAPTION. Its button goes under its words. */
@media (40em < width <= 48.75em) and (height > 43.75em) {
  main .caption { grid-template-columns: 1fr; padding-left: 8px }
  main .caption button { grid-area: auto }
}

/* SHORT, OR NARROW AND LOW. The caption is in the corner under the inspector, beside the dock. */
@media (width > 40em) and (height <= 32.5em), (40em < width <= 61.25em) and (height <= 43.75em) {
  main .caption { inset: auto var(--edge) var(--edge) auto; width: var(--inspector-width) }
  main .inspector.captioned { --below-inspector: 7.5rem }
  main .dock.captioned { right: var(--dock-gives-way) }
}

/* PHONE OR SHORT. The compass is a row under the title, and the inspector is opaque. */
@media (width <= 40em), (height <= 32.5em) {
  :root { --edge: var(--tight-edge); --compass-top: 4rem }
  main .compass { display: flex; padding: 2px }
  main .compass button { padding: 4px 6px; font-size: 0.65rem }
  main .inspector { background: #0a1226 }
}

/* SHORT. The inspector has the whole right side. The zoom buttons are next to it, over Copy link. */
@media (width > 40em) and (height <= 32.5em) {
  :root { --above-inspector: var(--edge); --below-inspector: var(--edge) }
  main .inspector.captioned { --below-inspector: calc(7.25rem - var(--edge)) }
  main .magnifier { right: calc(var(--edge) + var(--inspector-width) - 0.25rem) }

  main .copier button {
    position: absolute;
    top: calc(var(--compass-top) - var(--edge));
    right: calc(var(--inspector-width) + 0.25rem);
    height: 2.25rem;
  }
}

/* SHORT, WITH A SLIM COMPASS. */
@media (40em < width <= 43.75em) and (height <= 32.5em) {
  main .compass button { padding-inline: 2px }
}

/* SHORT, WITH LARGE TEXT. There's room above the inspector for the field book's button. */
@media (520px < height <= 32.5em) {
  :root { --above-inspector: calc(var(--edge) + 3rem) }
}

/* PHONE. The inspector lies along the bottom, over the dock. The caption stands on the taller. */
@media (width <= 40em) {
  :root { --above-inspector: var(--phone-sky-height); --below-inspector: 0px }
  main .inspector { inset: auto 0 0; width: auto; border-radius: 16px 16px 0 0 }
  main .inspector.captioned { --above-inspector: calc(var(--phone-sky-height) + 4.5rem) }
  main .turntable svg { max-height: 12rem }
  main .days { display: grid; grid-template-columns: repeat(3, 1fr) }
  main .days button { padding-inline: 0 }
  main .dock.captioned .mixer { max-height: clamp(3.5rem, 100dvh - 21rem, 45dvh) }

  /* The second `bottom` needs anchor positioning. */
  main .caption {
    inset: auto var(--edge) calc(100% - var(--phone-sky-height));
    bottom: calc(max(anchor(--dock top), anchor(--inspector top, 0px)) + 4px);
    width: auto;
  }
}

/* SHORT PHONE. For a hint's ring to fit, the days are one row and the advice is smaller. */
@media (width <= 40em) and (height <= 32.5em) {
  main .pointing .days { display: flex }
  main .pointing .days button { padding-inline: 8px }
  main .pointing .advice { padding-inline: 10px; font-size: 0.8rem; line-height: 1.25 }
  main .pointing .advice svg { display: none }
}

/* NO ZOOM BUTTONS. A pinch does their job. */
@media (width <= 480px) {
  main .magnifier { display: none }
}

/* TINY. The longest count of rays still has to fit on one line. */
@media (width < 22.5em) {
  main > header > button { padding-inline: 8px }
}
