@import "stet/look";
@palette { color: #ffc93c }

:root { --font-size: 14px; --spacing: 3.5px; }
body { margin: 0; background: #0e121b; }

/* These match src/colors.stet. */
.shape-single { --dye: #6484a3; }
.shape-chain { --dye: #33cfe0; }
.shape-loop { --dye: #ff78b4; }
.shape-branched { --dye: #a4e250; }
.shape-net { --dye: #b085ff; }
.tool-starters { --dye: #ffc93c; }
.tool-stoppers { --dye: #ff5140; }
.tool-branchers { --dye: #f4f1e4; }
.tool-beads { --dye: #6484a3; }

main {
  --faint: #97a3b8;
  --rule: #232b3b;
  color: #e6ebf5;
  background: #0e121b;
  font-variant-numeric: tabular-nums;
}

.lab {
  display: grid;
  grid-template: "stage panel" minmax(0, 1fr) "tools panel" auto "trial panel" auto / minmax(0, 1fr) clamp(320px, 100vw - 850px, 420px);
  height: 100dvh;
  min-height: 600px;
}

.stage { grid-area: stage; position: relative; overflow: hidden; }
.stage canvas { position: absolute; inset: 0; width: 100%; height: 100%; touch-action: none; cursor: crosshair; }
.stage canvas:focus-visible { outline-offset: -3px; }
.keys { position: absolute; inset: auto 12px 6px; max-width: none; margin: 0; font-size: 13px; text-align: center; pointer-events: none; text-shadow: 0 1px 4px #0e121b; }
canvas:not(:focus-visible) + .keys { display: none; }
.stage .alert { position: absolute; inset: 40% 1rem auto; }

.caption { position: absolute; inset: 1.8% 12px auto; max-width: none; margin: 0; font-size: clamp(12px, 1.2vw, 17px); text-align: center; color: #d3dcec; pointer-events: none; }
.caption, .stage canvas { transition: opacity 0.5s; }
.faded { opacity: 0; }

.verdict { position: absolute; top: 9%; left: 4%; width: min(230px, 32%); pointer-events: none; text-shadow: 0 1px 8px #0e121b; animation: appear 0.5s; }
.verdict.on-right { right: 4%; left: auto; text-align: right; }
.verdict h2 { margin: 0; font-size: clamp(16px, 2.4vw, 30px); }
.verdict p { margin: 4px 0 0; font-size: clamp(11px, 1.3vw, 16px); color: #c0cadb; }
@keyframes appear { from { opacity: 0; } }

.toolbar { grid-area: tools; padding: 10px 12px 8px; border-top: 1px solid var(--rule); }
.tools { display: flex; flex-wrap: wrap; justify-content: center; gap: 6px; }
.tools button { display: flex; align-items: center; gap: 7px; width: auto; padding: 8px 13px; border: 1px solid var(--rule); border-radius: 20px; background: #151b28; cursor: pointer; }
.tools button:hover { background: #202939; }
.tools button[aria-pressed="true"] { border-color: var(--dye, #cfe3f5); background: #2a3550; }
.tools svg { color: var(--dye, #cfe3f5); fill: var(--dye, none); }
.hint { min-height: 1lh; margin: 7px 0 0; font-size: 13px; text-align: center; color: var(--faint); }

.trial-form { grid-area: trial; display: grid; grid-template-columns: repeat(8, minmax(0, 1fr)) auto; gap: 3px 6px; align-items: end; max-width: none; margin: 0; padding: 6px 12px 10px; border-top: 1px solid var(--rule); }
.trial-form header { grid-column: 1 / -1; display: flex; flex-wrap: wrap; align-items: baseline; column-gap: 12px; }
.trial-form :is(h2, p) { max-width: none; margin: 0; font-size: 13px; }
.trial-form [role="alert"] { color: #ff9a8f; }
.trial-form [role="alert"]:empty { position: absolute; }
.trial-form label { gap: 1px; font-size: 12px; white-space: nowrap; }
.trial-form input { width: 100%; min-width: 0; }
.trial-form button { place-self: end stretch; }

.trial-status { position: absolute; inset: 1.8% 12px auto; display: flex; align-items: center; justify-content: center; gap: 10px; font-size: clamp(14px, 1.3vw, 18px); text-shadow: 0 1px 6px #0e121b; pointer-events: none; }
.trial-status button { font: inherit; pointer-events: auto; }

.panel { grid-area: panel; padding: 6px 18px; overflow-y: auto; border-left: 1px solid var(--rule); }
.panel header { display: flex; align-items: center; justify-content: space-between; }
.panel section { margin-top: 6px; padding-top: 6px; border-top: 1px solid var(--rule); }
.panel h1 { margin: 0; font-size: 19px; }
.panel h2 { margin: 0 0 5px; font-size: 13px; }
:is(.panel, .comparison) :is(ol, ul, dl, dd) { margin: 0; padding: 0; list-style: none; }

.bars li { display: grid; grid-template-columns: 78px 1fr 32px; gap: 8px; align-items: center; margin: 0; font-size: 12px; line-height: 16px; }
.bars span { color: var(--faint); text-align: right; white-space: nowrap; }
.bars b { font-weight: 500; text-align: right; }
.track { display: flex; height: 12px; overflow: hidden; border-radius: 3px; background: #171d2a; }
.track div { flex: none; background: var(--dye); }

.panel .bars { margin-bottom: 6px; }
.history { display: block; width: 100%; height: 48px; border-radius: 3px; background: #171d2a; }
.history path { fill: var(--dye); }
.history .shape-single { opacity: 0.45; }
.axis { position: relative; height: 16px; font-size: 10.5px; line-height: 12px; color: var(--faint); }
.axis li { position: absolute; margin: 0; padding-top: 4px; translate: -50%; background: linear-gradient(currentColor 0 0) top / 1px 4px no-repeat; }

.panel .legend { display: grid; grid-template-columns: 1fr 1.3fr; column-gap: 8px; margin: 4px 0 6px; font-size: 11.5px; line-height: 15px; color: var(--faint); }
.legend li { margin: 0; }
.legend li::before { content: ""; display: inline-block; width: 8px; height: 8px; margin-right: 5px; border-radius: 50%; background: var(--dye); }

.figures, .tally { display: grid; grid-template-columns: repeat(4, minmax(0, 1fr)); gap: 0; white-space: nowrap; }
:is(.figures, .tally) dt { font-size: 11.5px; font-weight: 400; color: var(--faint); }
:is(.figures, .tally) dd { font-size: 18px; font-weight: 600; line-height: 1.2; }

.dials { display: grid; grid-template-columns: 1fr 1fr; gap: 18px; }
.dial { position: relative; }
.dial b { position: absolute; top: 0; right: 0; }
.dials input { width: 100%; min-width: 0; }
.dial label { gap: 0; }
.demonstration { margin-top: 6px; font-size: 13px; }
.recipes { display: flex; flex-wrap: wrap; gap: 4px; }
.recipes button { padding-inline: 7px; font-size: 12px; }

.nothing-yet { margin: 0; font-size: 12px; color: var(--faint); }
.findings { display: grid; grid-template-columns: repeat(4, minmax(0, 1fr)); gap: 6px; font-size: 11px; line-height: 1.2; text-align: center; }
.findings li { margin: 0; animation: appear 0.8s; }
.findings :is(b, span) { display: block; font-weight: 500; }
.findings span { color: var(--faint); }
.findings svg { display: block; width: 100%; height: 56px; margin-bottom: 3px; border-radius: 6px; background: #171d2a; stroke-width: 1.1; stroke-linecap: round; }
.findings path { stroke: var(--dye); }
.findings .rod { stroke: #9db7c2; stroke-width: 3; }

.results { display: grid; grid-template-columns: minmax(0, 1fr); gap: 8px; padding: 12px 12px 24px; border-top: 1px solid var(--rule); outline: none; }
.results > :is(h2, p) { max-width: none; margin: 0; }
.results .rows { max-height: max(40dvh, 280px); margin-inline: 0; padding-inline: 0; font-size: 13px; }
.results :is(th, td):nth-child(n + 3) { padding-inline: 8px; }
.results tr { --row-background: #0e121b; }
.results tbody tr:has(:checked) { --row-background: #2a3550; }
.results td button + button { margin-left: 12px; }

.comparison { display: grid; grid-template-columns: repeat(2, minmax(0, 1fr)); gap: 8px 24px; max-width: 900px; }
.comparison > :not(.side) { grid-column: 1 / -1; }
.comparison :is(h3, h4, p, li) { max-width: none; margin: 0; }
.comparison [role="status"], .differences { display: flex; flex-wrap: wrap; align-items: baseline; gap: 4px 12px; }
.differences li { padding: 1px 8px; border-radius: 10px; background: #202939; }
.comparison h3 { font-size: 20px; }
.comparison h4 { height: 24px; }
.comparison .tally { grid-template-columns: repeat(3, minmax(0, 1fr)); margin: 4px 0 8px; }

@media (max-width: 1050px) {
  .trial-form { grid-template-columns: repeat(4, minmax(0, 1fr)); }
  .trial-form button { grid-column: 1 / -1; margin-top: 5px; }
}

@media (max-width: 800px) {
  .lab { grid-template: "stage" min(90vw, 75dvh) "tools" auto "panel" auto "trial" auto / minmax(0, 1fr); height: auto; }
  .panel { border-left: 0; }
  .hint { min-height: 2lh; }
  .tools { display: grid; grid-template-columns: repeat(4, minmax(0, 1fr)); }
  .tools button { flex-direction: column; gap: 2px; padding: 7px 0 4px; border-radius: 10px; font-size: 12px; }
  .comparison { column-gap: 12px; }
  .comparison .tally { display: block; }
  .comparison .tally div { display: flex; align-items: baseline; justify-content: space-between; }
  .comparison .tally dd { font-size: 14px; }
  .comparison .bars li { grid-template-columns: 60px 1fr 26px; gap: 3px; font-size: 10.5px; }
}
