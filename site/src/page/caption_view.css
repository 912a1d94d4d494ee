.caption {
  display: grid;
  grid-template-columns: 1fr auto;
  align-items: center;
  gap: 2px 8px;
  padding: 6px 6px 7px 12px;
  line-height: 1.25;
}

p { grid-column: 1 / -1; margin: 0; color: var(--mist); font-size: 0.8rem }
button { grid-area: 1 / 2 }
.origin { display: inline-block }
.arc, .trouble { color: var(--gold) }
