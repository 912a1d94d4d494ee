.compass { position: absolute; top: 5.5rem; left: var(--edge); display: grid; padding: 4px }
.compass button { flex-direction: column; gap: 2px; height: auto; padding: 8px 6px; font-size: 0.72rem }
.magnifier { position: absolute; right: 4px; bottom: 4px; width: 10rem; height: 0 }
