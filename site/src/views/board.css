.scroller { overflow-x: auto; border-radius: 12px; }

.board {
  position: relative;
  background: radial-gradient(#1b4350 1px, transparent 1.5px) 0 0 / 22px 22px var(--water);
  outline: none;
  user-select: none;
}

svg { position: absolute; max-width: none; pointer-events: none; }
.cable { fill: none; stroke-width: 3; stroke-linecap: round; opacity: 0.85; }
