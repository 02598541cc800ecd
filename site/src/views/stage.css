.stage { position: relative; align-self: start; }

canvas { display: block; width: 100%; height: auto; border-radius: 12px; cursor: crosshair; }

/* The water darkens toward the edges of the view. */
.stage::after {
  content: "";
  position: absolute;
  inset: 0 0 auto;
  aspect-ratio: 3;
  border-radius: 12px;
  box-shadow: inset 0 0 2.6vw 2px rgb(3 58 72 / 0.8);
  pointer-events: none;
}

.caption {
  position: absolute;
  z-index: 1;
  inset: auto 8px 8px auto;
  margin: 0;
  padding: 2px 10px;
  border-radius: 1rem;
  background: rgb(4 24 31 / 0.75);
  font-size: 12px;
  pointer-events: none;
}

/* At the bottom, this would cover the lens's label. */
.marks { position: absolute; z-index: 1; inset: 6px 8px auto auto; display: flex; gap: 6px; align-items: center; font-size: 12px; pointer-events: none; }
.marks button { min-height: 24px; padding: 0 8px; font-size: 12px; pointer-events: auto; }
.marks p { margin: 0; padding: 2px 10px; border-radius: 1rem; background: rgb(4 24 31 / 0.75); }

@media (max-width: 1000px) and (min-height: 600px) {
  .stage { position: sticky; z-index: 3; top: 0; background: var(--deep); border-radius: 12px 12px 0 0; }
}

@media (max-width: 700px) {
  .caption { position: static; background: none; color: var(--muted-foreground); }
  .marks { position: static; justify-content: end; }
}
