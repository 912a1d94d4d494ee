/* It's beside the field book's button. */
.copier { display: flex; flex: none; align-items: center; gap: 6px; margin: 0 6px 0 auto }
.copier button { height: 2.6rem; padding-inline: 14px; pointer-events: auto }
.copier button:hover { border-color: var(--gold) }

p { margin: 0 }
.copied { display: block; padding: 2px 10px; border-radius: 8px; background: var(--gold); color: #20180a; font-weight: 600; white-space: nowrap }

.refusal { width: 28rem; background: #0b1429 }
.refusal button { margin-top: 12px }
