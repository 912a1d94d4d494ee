.advice {
  display: flex;
  align-items: center;
  gap: 6px;
  width: fit-content;
  min-height: 2.3rem;
  margin: 0 auto 6px;
  padding: 4px 14px;
  pointer-events: auto;
}

button { flex: none; margin-right: -8px; color: var(--gold) }
