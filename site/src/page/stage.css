#stage { position: absolute; inset: 0; touch-action: none; user-select: none; cursor: crosshair; outline: none }
#stage :global(canvas) { display: block; width: 100%; height: 100% }

.grip {
  position: absolute;
  width: 40px;
  height: 40px;
  translate: -50% -50%;
  border: 1px dashed rgb(255 255 255 / 0.5);
  border-radius: 50%;
  box-shadow: 0 0 0 1px rgb(8 15 32 / 0.2);
  cursor: grab;
}

.grip:hover { border: 2px solid var(--gold) }

.marker {
  position: absolute;
  aspect-ratio: 1;
  translate: -50% -50%;
  border: 2px solid var(--gold);
  border-radius: 50%;
  box-shadow: 0 0 0 2px rgb(5 11 24 / 0.7);
  pointer-events: none;
}

/* Someone who has come by the keyboard gets a sight at the middle, and a line of help under it. */
#keys { display: none; position: absolute; inset: 50% 0 auto; margin: 2rem; text-align: center; text-shadow: 0 1px 4px #000 }
#stage:focus-visible #keys { display: block }

#stage:focus-visible::after {
  content: "";
  position: absolute;
  inset: calc(50% - 12px);
  border: 2px solid #fff;
  border-radius: 5px;
  box-shadow: 0 0 0 2px rgb(5 11 24 / 0.7);
}

.label {
  position: absolute;
  translate: 10px 18px;
  padding: 1px 7px;
  border-radius: 99px;
  background: rgb(8 15 32 / 0.55);
  font-size: 12px;
  white-space: nowrap;
  pointer-events: none;
}

/* This line leads back up to the label's own point, so that the words stay off the arc. */
.label::before {
  content: "";
  position: absolute;
  top: -18px;
  left: -10px;
  width: 25px;
  border-top: 1px solid rgb(255 255 255 / 0.7);
  box-shadow: 0 1px rgb(8 15 32 / 0.5);
  rotate: 55deg;
  transform-origin: 0 0;
}

.beacon { position: absolute; width: var(--beacon-size); height: var(--beacon-size); translate: -50% -50%; border: 2px dashed var(--gold); border-radius: 50% }
