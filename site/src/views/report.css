.outcome { display: flex; justify-content: space-between; font: 400 20px/24px Georgia, "Liberation Serif", serif; }
.heading { display: flex; justify-content: space-between; }
.skip { min-height: 24px; padding-block: 0; }

/* At the page's full width, the longest report fits beside the seabed, so the board doesn't jump. */
.report { display: flex; flex-direction: column; gap: 6px; }
.report.missed { --meters-gap: 1px; gap: 3px; font-size: 12px; line-height: 15px; }
.report.missed .finding { font: inherit; }
.report h3 { margin: 0; line-height: 13px; }
.miss { padding-bottom: 3px; border-bottom: 1px solid var(--line); }

.passes { display: grid; grid-template-columns: repeat(4, 1fr); gap: 5px; }
.pass { display: grid; gap: 0; padding: 3px; border-radius: 7px; background: var(--deep); line-height: 15px; text-align: center; opacity: 1; }
.pass small { color: var(--muted-foreground); font-size: 11px; }
.pass b { color: var(--calm); font-size: 13px; }
.pass.over b { color: var(--alarm); }
.unseen { color: var(--muted-foreground); font-size: 10px; font-weight: 400; }
.pass[aria-pressed="true"] { box-shadow: inset 0 0 0 1.5px #bfe9e6; }

.scrubber { display: flex; gap: 6px; align-items: center; }
.scrubber button { display: grid; place-items: center; width: 26px; height: 22px; min-height: 0; }
.scrubber input { flex: 1; height: 18px; min-height: 0; margin: 0; }

@media (min-width: 1001px) {
  .pass b { white-space: nowrap; }
}
