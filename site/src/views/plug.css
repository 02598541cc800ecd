/* The button is larger than the circle that shows, so that it's easy to hit. */
.plug {
  position: absolute;
  z-index: 1;
  width: 26px;
  height: 26px;
  min-height: 0;
  margin: -13px;
  padding: 0;
  border-radius: 50%;
  background: none;
  cursor: crosshair;
  touch-action: none;
}

.plug::before {
  content: "";
  position: absolute;
  inset: 6px;
  border: 2px solid #bfe9e6;
  border-radius: 50%;
  background: var(--deep);
  transition: scale 0.1s, box-shadow 0.1s;
}

.wired::before { border-color: currentcolor; background: currentcolor; }
.inviting::before { border-color: var(--gold); box-shadow: 0 0 8px var(--gold); }
.plug:hover::before { scale: 1.25; }
.plug.landing::before, .plug[aria-pressed="true"]::before { scale: 1.35; background: var(--gold); }
