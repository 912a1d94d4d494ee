.compass { position: absolute; top: 5.5rem; left: var(--edge); display: grid; padding: 4px }
.compass button { flex-direction: column; gap: 2px; height: auto; padding: 8px 6px; font-size: 0.72rem }
.magnifier { position: absolute; right: 4px; bottom: 4px; width: 10rem; height: 0 }

/* Where the dock or the inspector could take that corner, they go beside the header's buttons.
   They never move as the inspector opens, since a zoom can open it between two presses. */
@media (width <= 61.25em), (height <= 32.5em) {
  .magnifier { top: calc(var(--edge) + 2.8rem); right: calc(var(--edge) + 17.5rem); bottom: auto }
}

@media (width <= 48em) {
  .magnifier { right: calc(var(--edge) + 8rem) }
}

/* In a short window, the inspector reaches the top. */
@media (width > 40em) and (height <= 32.5em) {
  .magnifier { right: calc(var(--edge) + 21.25rem) }
}

@media (width <= 40em), (height <= 32.5em) {
  .compass { top: 4rem; display: flex; padding: 2px }
  .compass button { padding: 4px 6px; font-size: 0.65rem }
}

/* Here "Copy link" has to fit between the compass and the inspector. */
@media (40em < width <= 43.75em) and (height <= 32.5em) {
  .compass button { padding-inline: 2px }
}

/* There's no room for these on a phone, where a pinch does their job. */
@media (max-width: 480px) {
  .magnifier { display: none }
}
