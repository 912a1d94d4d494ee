/* It's beside the field book's button, and compass.css leaves it that room. */
.copier { display: flex; flex: none; align-items: center; gap: 6px; margin: 0 6px 0 auto }
.copier button { height: 2.6rem; padding-inline: 14px; pointer-events: auto }
.copier button:hover { border-color: var(--gold) }

p { margin: 0 }
.copied { display: block; padding: 2px 10px; border-radius: 8px; background: var(--gold); color: #20180a; font-weight: 600; white-space: nowrap }

.refusal { width: 28rem; background: #0b1429 }
.refusal button { margin-top: 12px }

/* Where the zoom buttons or the title would be in its way, the notice stands in for the count of rays. */
@media (width <= 61.25em), (height <= 32.5em) {
  .copier { gap: 0 }
  .copied { position: absolute; bottom: 0; left: 0; padding-block: 0 }
  :global(header:has(.copied) .progress) { opacity: 0 }
}

@media (width <= 48em) {
  .copier button { width: 2.25rem; padding-inline: 0 }
}

/* In a short window the inspector takes that corner, so the button goes under the zoom buttons. */
@media (width > 40em) and (height <= 32.5em) {
  .copier button { position: absolute; top: calc(4rem - var(--edge)); right: 21.75rem; height: 2.25rem }
}
