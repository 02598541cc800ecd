.node {
  position: absolute;
  border-radius: 9px;
  background: var(--raised);
  box-shadow: 0 0 0 1px var(--line), 0 4px 12px rgb(0 0 0 / 0.35);
  font-size: 12px;
  line-height: 14px;
}

b { font-size: 13px; }
canvas { position: absolute; top: 27px; right: 12px; width: 54px; height: 54px; border-radius: 6px; }

.sense canvas { inset: 6px auto auto 6px; width: 36px; height: 36px; }
.name { display: grid; gap: 2px; padding: 9px 0 0 50px; }
.reading, .setting { color: var(--muted-foreground); font-variant-numeric: tabular-nums; }

.pigment { background: #35302f; box-shadow: 0 0 0 1px #73594a, 0 4px 12px rgb(0 0 0 / 0.35); }
.pigment canvas { top: 14px; right: 8px; width: 60px; height: 60px; border-radius: 50%; }

.heading { display: flex; }
.heading > b, .handle { flex: 1; padding: 7px 0 0 14px; }
.handle { display: flex; align-items: start; justify-content: start; min-height: 0; line-height: inherit; cursor: grab; touch-action: none; }
.remove { display: grid; place-items: center; width: 28px; min-height: 0; color: var(--muted-foreground); }
.remove:hover { color: var(--alarm); }

.socket { position: relative; display: grid; align-content: start; width: 100px; padding: 2px 0 0 14px; line-height: 12px; }
.source { color: var(--muted-foreground); font-size: 10.5px; font-style: italic; line-height: 11px; white-space: nowrap; }

input { appearance: none; width: 86px; height: 13px; min-height: 0; margin: 0; padding: 0; background: none; border-radius: 0; cursor: ew-resize; }
input::-webkit-slider-runnable-track { height: 3px; border-radius: 2px; background: #567b87; }
input::-moz-range-track { height: 3px; border-radius: 2px; background: #567b87; }
input::-webkit-slider-thumb { appearance: none; width: 7px; height: 13px; margin-top: -5px; border: 0; border-radius: 2px; background: #e6fffb; }
input::-moz-range-thumb { width: 7px; height: 13px; border: 0; border-radius: 2px; background: #e6fffb; }
