.trial { gap: 3px; padding: 6px 10px; font-size: 12px; line-height: 15px; outline: none; }
.controls { display: flex; gap: 6px; align-items: center; justify-content: end; min-height: 30px; }
.buttons { display: flex; flex-direction: column; gap: 2px 4px; }
.buttons button { min-height: 24px; padding: 0 8px; white-space: nowrap; }
.run[aria-disabled="true"] { opacity: 0.5; }

.standing { flex: 1; }

.progress { display: flex; flex: 1; gap: 6px; align-items: center; }
.progress label { flex: 1; gap: 2px; font: inherit; white-space: nowrap; }
progress { width: 100%; height: 5px; }

.totals { display: flex; flex-wrap: wrap; gap: 2px 6px; }
.average { min-width: 6.2em; }
.outdated { flex: 1 0 5.8em; color: var(--gold); white-space: nowrap; }
.bands { display: flex; flex-wrap: wrap; gap: 2px; margin: 0; padding: 0; list-style: none; }
.bands li { margin: 0; padding: 0 6px; border-radius: 4px; background: var(--band); color: var(--on-band); font-size: 11px; }

.stale :is(.bands, :global(tbody)) { opacity: 0.8; }
.summary { display: grid; gap: 2px; }
.summary p { max-width: none; }
.comparison { display: flex; flex-wrap: wrap; column-gap: 0.3em; }
.summary:empty { position: absolute; }

@media (min-width: 560px) {
  .trial:has(.results) .buttons { flex-direction: row; }
}
