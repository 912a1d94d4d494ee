/* Where there's room, it's between the compass and the inspector. */
.caption {
  position: absolute;
  top: 5.5rem;
  left: 6.2rem;
  display: grid;
  grid-template-columns: 1fr auto;
  align-items: center;
  gap: 2px 8px;
  width: min(22rem, 100% - 29.2rem);
  padding: 6px 6px 7px 12px;
  line-height: 1.25;
}

p { grid-column: 1 / -1; margin: 0; color: var(--mist); font-size: 0.8rem }
button { grid-area: 1 / 2 }
.origin { display: inline-block }
.arc, .trouble { color: var(--gold) }

@media (40em < width <= 48.75em) and (height > 43.75em) {
  .caption { grid-template-columns: 1fr; padding-left: 8px }
  button { grid-area: auto }
}

/* In a short window it's under the inspector. inspector.css and dock.css leave it that corner. */
@media (width > 40em) and (height <= 32.5em), (40em < width <= 61.25em) and (height <= 43.75em) {
  .caption { inset: auto var(--edge) var(--edge) auto; width: 21.5rem }
}

/* On a phone it stands on the dock or the inspector, whichever is taller. */
@media (width <= 40em) {
  .caption {
    inset: auto var(--edge) 55%;
    bottom: calc(max(anchor(--dock top), anchor(--inspector top, 0px)) + 4px);
    width: auto;
  }
}
