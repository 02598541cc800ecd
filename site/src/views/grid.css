.readings { overflow-x: auto; border: 0; border-radius: 0; background: none; }
.readings :global(table) { width: 100%; min-width: 536px; table-layout: fixed; border-collapse: separate; border-spacing: 2px; }
.readings :global(:is(thead, tr, th, td)) { height: auto; padding: 0; border: 0; background: none; box-shadow: none; }
.readings :global(:is(th, td)) { color: var(--muted-foreground); font-size: 10px; font-weight: 400; line-height: 11px; text-align: center; }
.readings :global(th:first-child) { width: 26px; }

.cell { display: block; width: 100%; min-height: 0; padding: 1px 0; border-radius: 4px; background: var(--band); color: var(--on-band); font-size: 12px; line-height: 12px; text-align: center; white-space: nowrap; }
.cell small { display: block; color: inherit; font-size: 10px; line-height: 11px; }
.cell:hover { filter: brightness(1.2); }
.cell[aria-pressed="true"] { box-shadow: inset 0 0 0 2px #fff; }
.cell:focus-visible { outline: 2px solid #5ee6ff; outline-offset: 0; }
