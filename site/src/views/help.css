.opener { margin-inline-end: auto; }
.help { width: min(58rem, 94vw); max-width: none; background: var(--water); }
.heading { display: flex; gap: 1rem; align-items: center; justify-content: space-between; }
h2 { margin: 0; font: 400 23px Georgia, "Liberation Serif", serif; }
h3 { margin: 14px 0 4px; color: #ffa86b; font-size: 15px; }
p { margin: 0 0 6px; }
.guide { display: grid; grid-template-columns: repeat(auto-fit, minmax(min(20rem, 100%), 1fr)); gap: 0 2rem; }
.terms { display: grid; grid-template-columns: 5rem 1fr; gap: 2px 8px; margin: 0; font-size: 13px; }
dt, dd { margin: 0; }
