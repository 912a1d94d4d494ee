.caption {
  position: absolute;
  top: 5.5rem;
  left: 6.3rem;
  display: flex;
  align-items: center;
  gap: 10px;
  width: 22rem;
  padding: 8px 10px 8px 14px;
}

p { flex: 1; margin: 0; color: var(--mist); font-size: 0.8rem; line-height: 1.3 }
strong { display: block; color: #fff; font-size: 0.875rem }
.origin { display: inline-block }
.arc, .trouble { color: var(--gold) }
button { flex: none }
