#stage { position: absolute; inset: 0; touch-action: none; user-select: none; cursor: crosshair; outline: none }
#stage :global(canvas) { display: block; width: 100%; height: 100% }

.grip {
  position: absolute;
  width: 40px;
  height: 40px;
  translate: -50% -50%;
  border: 1px dashed rgb(255 255 255 / 0.5);
  border-radius: 50%;
  cursor: grab;
}

.grip:hover { border: 2px solid var(--gold) }
