.meters { display: flex; flex-direction: column; gap: var(--meters-gap, 3px); margin: 0; }
.meter { display: grid; grid-template-columns: 3.6rem 1fr 3.4rem; gap: 6px; align-items: center; }
dt, dd { margin: 0; font-size: 13px; }

.track { position: relative; height: 8px; border-radius: 4px; background: var(--deep); }
.track > div { height: 100%; border-radius: 4px; background: var(--clue); transition: width 0.15s; }

/* The shark strikes at this mark. */
.track::after { content: ""; position: absolute; inset: -4px auto -4px 66.6%; width: 2px; background: #fff; }

.strength { text-align: end; font-variant-numeric: tabular-nums; }
.over .strength { color: var(--alarm); font-weight: 700; }

.named { color: var(--clue); }
