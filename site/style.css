@import "stet/look";

@palette { color: #35c9c0 }

:root, .dark {
  --deep: #04161d;
  --water: #0a2530;
  --raised: #123542;
  --line: #23505f;
  --alarm: #ff8f80;
  --calm: #6fe3b4;
  --gold: #ffd166;
  --muted-foreground: light-dark(#44616a, #9dbcc4);
  --font-size: 14px;
}

.clue-edge { --clue: #5ee6ff; }
.clue-shade { --clue: #ffd166; }
.clue-texture { --clue: #f99bff; }

.band-low { --band: #14594a; --on-band: #e6fffb; }
.band-middling { --band: #6b6420; --on-band: #fffbe0; }
.band-high { --band: #f2a04b; --on-band: #1f1203; }
.band-struck { --band: #c62f3e; --on-band: #ffffff; }

body { min-height: 100dvh; background: radial-gradient(120% 60% at 30% 0%, #0d3f4d, var(--deep)) no-repeat var(--deep); }

main {
  display: grid;
  grid-template-columns: minmax(0, 1fr);
  gap: 8px;
  max-width: 1264px;
  margin: 0 auto;
  padding: 4px 16px 8px;
  background: none;
}

button:not(.primary, .ghost, .plain, [role="tab"]) { border-color: var(--line); background: var(--raised); }
button:not(.primary, .ghost, .plain, [role="tab"]):enabled:hover { background: var(--line); }

.top { display: flex; flex-wrap: wrap; gap: 0 20px; align-items: center; }
.top h1 { margin: 0; font: 400 23px/40px Georgia, "Liberation Serif", serif; letter-spacing: 0; }
.top em { color: #ffa86b; }
.top [role="tablist"] { max-width: 100%; margin: 0; border: 0; box-shadow: none; }

.habitat { display: grid; justify-items: center; line-height: 15px; }
.habitat .stars { font-size: 11px; line-height: 12px; }

.sea { display: grid; grid-template-columns: minmax(0, 1fr) 336px; gap: 10px; margin: 0; padding: 0; }

.panel { display: flex; flex-direction: column; gap: 6px; padding: 10px 14px; border-radius: 12px; background: var(--water); }
.panel p, .panel h2 { margin: 0; }
.advice { max-width: none; margin: 0; padding: 7px 14px; border-radius: 12px; background: var(--water); font-size: 13px; line-height: 16px; }
.eyebrow { color: var(--muted-foreground); font-size: 11px; letter-spacing: 0.08em; text-transform: uppercase; }
.finding { font-size: 13px; line-height: 1.35; }
.alarm { color: var(--alarm); }
.calm { color: var(--calm); }
.stars { color: #6b8f99; white-space: nowrap; }
.stars .won { color: var(--gold); }
.actions { display: flex; gap: 8px; margin-top: auto; }
.actions > button { flex: auto; }

/* At the bottom, a toast would cover the plugs. */
.toasts { --toasts-inset: 0.5rem auto auto 1rem; }

@media (min-width: 1001px) {
  /* In practice, the advice, the meters and the trial share the column beside the seabed. */
  .sea:has(.trial) { grid-template: "stage advice" auto "stage meters" 1fr "stage trial" auto / minmax(0, 1fr) 336px; row-gap: 4px; }
  .sea:has(.trial) > .stage { grid-area: stage; }
  .sea:has(.trial) > .advice { grid-area: advice; }
  .sea:has(.trial) > aside { grid-area: meters; gap: 4px; padding-block: 7px; line-height: 16px; }
  .sea:has(.trial) > .trial { grid-area: trial; }

  /* A grid needs that column, so the meters go below a smaller seabed, and the board stays put. */
  .sea:has(.readings) { grid-template: "stage advice" auto "stage trial" auto "meters trial" 1fr / minmax(0, 1fr) 560px; }
}

@media (min-width: 1200px) {
  /* This is as high as the seabed is when there's no grid. */
  .sea:has(.readings) { min-height: calc((min(100vw, 1264px) - 378px) / 3); }
  .sea:has(.readings) > aside { --meters-gap: 0px; display: grid; grid-template: auto auto / 200px minmax(0, 1fr) auto; gap: 0 12px; align-items: center; padding: 3px 6px 3px 14px; }
  .sea:has(.readings) .eyebrow { line-height: 14px; }
  .sea:has(.readings) .finding { grid-area: 1 / 2 / 3; line-height: 15px; }
  .sea:has(.readings) .actions { grid-area: 1 / 3 / 3; flex-direction: column; gap: 3px; margin: 0; }
  .sea:has(.readings) .actions > button { min-height: 28px; padding: 0 10px; font-size: 13px; }
}

@media (max-width: 1000px) {
  /* This lets the seabed stay in view while the board below it is being wired. */
  .sea { display: contents; }
}

@media (max-width: 1000px) and (min-height: 600px) {
  /* A control that gets the focus scrolls clear of the seabed and its caption (stage.css). */
  html { scroll-padding-top: calc(100vw / 3 + 3rem); }
}

@media (max-width: 700px) {
  main { padding-inline: 8px; }
  .top { column-gap: 8px; }
  .top h1 { font-size: 21px; }
  .top [role="tablist"] { flex: 1 0 100%; gap: 0; justify-content: space-between; }
  .habitat { font-size: 12px; }
}
