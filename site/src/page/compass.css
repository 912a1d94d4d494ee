.compass { display: grid; padding: 4px }
.compass button { flex-direction: column; gap: 2px; height: auto; padding: 8px 6px; font-size: 0.72rem }
