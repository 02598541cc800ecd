.scroller { overflow-x: auto; border-radius: 12px; }

.board {
  position: relative;
  background: radial-gradient(#1b4350 1px, transparent 1.5px) 0 0 / 22px 22px var(--water);
  outline: none;
  user-select: none;
}

svg { position: absolute; max-width: none; pointer-events: none; }
.loose { z-index: 2; stroke-dasharray: 1 7; }
.how { position: absolute; inset: 7px 0 auto; max-width: none; margin: 0; color: var(--muted-foreground); font-size: 13px; text-align: center; pointer-events: none; }

/* The hint lies on the board's top edge and takes no room, so no plug moves under a held wire.
   Its text stops the pointer, so no wire goes into a block behind it. */
.bench { position: relative; }
.hint { position: absolute; z-index: 2; inset: -9px 0 auto; pointer-events: none; }
.hint p { width: fit-content; margin: 0 auto; padding: 1px 12px; border-radius: 10px; background: var(--gold); color: var(--deep); font-size: 13px; line-height: 17px; pointer-events: auto; }

.sideways { margin: 0 12px; color: var(--muted-foreground); font-size: 12px; }

@media (min-width: 1200px) {
  .sideways { display: none; }
}
