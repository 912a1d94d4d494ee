#stage { position: absolute; inset: 0; touch-action: none; user-select: none; cursor: crosshair; outline: none }
#stage :global(canvas) { display: block; width: 100%; height: 100% }
