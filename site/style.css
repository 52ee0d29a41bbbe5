@import "stet/look";

@palette { color: #0e6b70; gray: warm }

:root {
  --font-size: 14px;
  --font-heading: Charter, "Iowan Old Style", "Bitstream Charter", Georgia, serif;
  --radius: 8px;
}

html, body { background: light-dark(#f6f2ea, #161412) }

h1 { font-size: 1.6rem }
h2 { font-size: 1.15rem }
h3 { font: 600 1em var(--font-sans) }
h1, h2, h3, p, ul, dl, dd, figure { margin: 0 }

.hint { color: var(--muted-foreground); font-size: 0.8rem; line-height: 1.4 }

.page { max-width: 1760px; margin-inline: auto; padding: 14px 20px 24px }

.masthead { display: flex; flex-wrap: wrap; align-items: center; gap: 10px 16px; margin-bottom: 14px }
.masthead hgroup { display: flex; flex-wrap: wrap; align-items: baseline; gap: 0 14px; margin: 0 auto 0 0 }
.masthead p { color: var(--muted-foreground) }

main { display: grid; grid-template-columns: clamp(264px, 20vw, 340px) minmax(0, 1fr); gap: 14px; align-items: start }
.inputs, .results { display: grid; grid-template-columns: minmax(0, 1fr); gap: 14px }

.results { grid-template: "findings details" auto "drawings details" auto "stations details" 1fr / minmax(0, 1fr) clamp(284px, 23vw, 380px); align-items: start }
.findings { grid-area: findings }
.drawings { grid-area: drawings }
.details { grid-area: details }
.stations { grid-area: stations }
main > .empty { align-self: stretch; align-content: center }

main section {
  --gap: 10px;
  padding: 14px;
  border: 1px solid var(--border);
  border-radius: 12px;
  background: var(--card);
}

.editor { --code-min-height: 20rem; --code-max-height: 20rem }

.problems { padding: 10px 12px; border-radius: var(--radius); background: var(--destructive-soft) }
.problems h3 { color: var(--destructive) }
.problems ul { max-height: 12rem; overflow: auto; padding: 0; list-style: none }
.problems li { padding-top: 4px }

main header.row { justify-content: space-between; gap: 4px 6px }

#station-rows { --row-background: var(--card); max-height: 24rem }
#station-rows :is(td, th) { height: 2rem; padding-block: 0 }
#station-rows tbody tr { cursor: pointer }
#station-rows tr:has([aria-current="true"]) { --row-background: var(--selected) }

/* Figures keep to the right, so they need no padding on the left, and an Elevation column fits too. */
#station-rows :is(td, th):not(:first-child) { padding-inline: 0 4px }
#station-rows :is(td, th):last-child { padding-inline: 10px 0 }
#station-rows td.finding { color: var(--tone); font-weight: 600 }
#station-rows tr.suspect:not(:has([aria-current="true"])) { --row-background: var(--tone-soft) }

/* Findings. A verdict's class sets the tone of whatever shows it. */

:root { --suspect: light-dark(#c4184c, #ff7a9c); --sharp: light-dark(#d97a00, #ffb84d) }

.suspect { --tone: var(--suspect); --tone-soft: var(--destructive-soft) }
.sharp { --tone: var(--warning); --tone-soft: var(--warning-soft) }
.rebound, .smooth { --tone: var(--muted-foreground); --tone-soft: var(--muted) }

.findings header { display: flex; align-items: start; gap: 6px 12px }
.findings header > .row { flex: 1; min-height: 1.75rem }
.findings .row { --gap: 6px }
.findings :is(h2, h3) { margin-right: 4px }
.flag { background: var(--tone-soft); color: var(--tone) }
.flag[aria-pressed="true"] { background: var(--tone); color: var(--card) }
.limit { display: flex; flex: none; min-height: 1.75rem; align-items: center; gap: 8px; font-weight: 400; font-variant-numeric: tabular-nums }
.limit input { width: 5.5rem }

.bend-chart { display: grid; grid-template-columns: auto minmax(0, 1fr); gap: 2px 6px }
.bend-chart svg { width: 100%; height: 48px; overflow: visible; cursor: pointer }
.bend-chart path { vector-effect: non-scaling-stroke }
.bend-chart .scale { display: grid; align-content: space-between; line-height: 1; text-align: end }
.bend-chart .extent { display: flex; grid-column: 2; justify-content: space-between; gap: 8px }
.bend-chart .selected { fill: none; stroke: var(--primary-text); stroke-width: 2 }
.bars { fill: light-dark(#a9b8b4, #5b6a67) }
.bars.sharp { fill: var(--sharp); stroke: var(--sharp); stroke-width: 0.5 }
.bars.suspect { fill: var(--suspect); stroke: var(--suspect); stroke-width: 0.5 }
.bars.rebound { fill: var(--suspect); opacity: 0.45 }
.limit-line { stroke: var(--sharp); stroke-dasharray: 4 3 }

.opinion { display: grid; gap: 5px; justify-items: start; padding: 10px 12px; border-radius: var(--radius); background: var(--tone-soft) }
.opinion h3 { color: var(--tone) }
.opinion button { margin-top: 2px; background: var(--card) }

/* Inflows */

:root { --water: light-dark(#1663c7, #74b2ff) }

.inflows ul { display: grid; margin-inline: -6px; padding: 0; list-style: none }
.inflows ul:empty { display: none }
.inflows li { display: flex; align-items: start; padding: 6px; border-radius: var(--radius) }
.inflows li:has([aria-current="true"]) { background: var(--selected) }
.entry { display: flex; align-items: start; flex: 1; gap: 8px; min-width: 0; text-align: start; white-space: normal; overflow-wrap: anywhere }
.entry:disabled { opacity: 1 }
.entry small { display: block; color: var(--muted-foreground) }
.entry small.warning { color: var(--warning) }
.pin { flex: none; width: 1.25rem; height: 1.25rem; border-radius: 50%; background: var(--water); color: var(--card); font: 600 0.75rem/1.25rem var(--font-sans); text-align: center }

.inflows form { display: grid; grid-template-columns: 6rem minmax(0, 1fr) auto; align-items: end; gap: 6px }
.inflows input { min-width: 0; width: 100% }
.inflows form > button { align-self: end }
.complaint { grid-column: 1 / -1 }

.tip path { fill: var(--water); stroke: var(--card) }
.drop path { stroke: var(--water); stroke-width: 17 }
.drop text { fill: var(--card); font-size: 11px; font-weight: 700; text-anchor: middle }

/* The location */

.location fieldset { display: grid; grid-template-columns: repeat(2, minmax(0, 1fr)); align-items: end; gap: 6px; margin: 0; padding: 0; border: 0 }
.location legend { margin-bottom: 4px; padding: 0; font-weight: 600 }
.location label { margin: 0; font-weight: 400 }
.location input { min-width: 0; width: 100% }
.location .about, .mistake { grid-column: 1 / -1; overflow-wrap: anywhere }
.findings .alert:has(button) { display: flex; align-items: center; justify-content: space-between; gap: 10px }
.findings .alert button { flex: none }

/* The explanation */

.details { position: sticky; top: 14px; max-height: calc(100dvh - 28px); overflow: auto }
.details hgroup { margin: 0 auto 0 0 }

.dials { display: grid; grid-template-columns: 1fr 1.25fr }
.dials > div { display: flex; align-items: center; gap: 10px }
.dials svg { width: 48px; flex: none }
.dials circle { fill: var(--muted); stroke: var(--input) }
.dials .marks { stroke: var(--border) }
.dials p { display: grid; line-height: 1.3 }
.needle { stroke: var(--primary-text); stroke-width: 2.5; stroke-linecap: round }
.needle.earlier { stroke: var(--input); stroke-width: 1.5 }

.facts { display: grid; grid-template-columns: minmax(0, 1fr); gap: 10px }
.facts > div { display: grid; grid-template-columns: 1fr auto; align-items: baseline; gap: 2px 8px; padding-top: 10px; border-top: 1px solid var(--border) }
.facts dt { color: inherit; font-weight: 600 }
.facts .amount { color: var(--primary-text); font-size: 1.15rem; font-weight: 600; font-variant-numeric: tabular-nums }
.facts .why { grid-column: 1 / -1; color: var(--muted-foreground) }

/* The drawings */

:root {
  --hole: light-dark(#20302f, #f1ebe0);
  --unknown: light-dark(#8348c7, #c3a3f5);
  --land: light-dark(#eef0e2, #1e231d);
  --sky: light-dark(#e2f0f4, #17232b);
  --shallow-rock: light-dark(#f5ebd5, #2a241c);
  --deep-rock: light-dark(#efc4a2, #4d2417);
  --grid: light-dark(#5b451f22, #ffffff18);
}

.drawings { display: grid; grid-template-columns: repeat(2, minmax(0, 1fr)); gap: 14px }
.drawings figure { container-type: inline-size; position: relative; display: grid; gap: 8px; align-content: start }
figcaption { display: grid; margin: 0; color: inherit }

.drawings .zoomable-buttons { inset: 2px 0 auto auto }

.drawing > svg { display: block; width: 100%; border-radius: var(--radius); font-size: 12px; user-select: none; stroke-linejoin: round; stroke-linecap: round }
.drawing > svg { cursor: crosshair; touch-action: pan-y; outline-offset: -2px }
.drawing.zoomed > svg { cursor: grab; touch-action: none }
/* The labels scale with their drawing, so they start larger in a small one and smaller in a large one. */
@container (width < 370px) { .drawing > svg { font-size: 13px } }
@container (width < 330px) { .drawing > svg { font-size: 14px } }
@container (width > 440px) { .drawing > svg { font-size: 10.5px } }

.land { fill: var(--land) }
.sky { fill: var(--sky) }
.shallow { stop-color: var(--shallow-rock) }
.deep { stop-color: var(--deep-rock) }
.surface { stroke: light-dark(#8a9a5b, #667545); stroke-width: 2 }
.sea-level path { stroke: var(--water); stroke-width: 1.2; opacity: 0.7 }
.sea-level text { fill: var(--water); text-anchor: end }
.grid { stroke: var(--grid) }
.tick, .facing, .north { fill: light-dark(#62564a, #b9ad9f); font-variant-numeric: tabular-nums }
.tick.across, .north { text-anchor: middle }
.facing { text-anchor: end }
.facing, .north { font-weight: 600 }
.section-line { stroke: var(--muted-foreground); stroke-dasharray: 10 5 1 5; opacity: 0.45 }

.hole { fill: none; stroke: var(--hole); stroke-width: 2.2 }
.unknown-hole { stroke: var(--unknown); stroke-width: 1.4; stroke-dasharray: 7 5; stroke-linecap: butt }
.dots { stroke: var(--hole); stroke-width: 4.4 }
.wellhead { fill: none; stroke: var(--hole); stroke-width: 1.4 }
.from-above .wellhead { fill: var(--card) }

.measure { stroke: var(--primary-text); stroke-width: 1.3; stroke-dasharray: 4 4 }
.measure-label { text-anchor: middle; paint-order: stroke; stroke: color-mix(in srgb, var(--card) 70%, transparent); stroke-width: 3; fill: var(--primary-text); font-size: 1.1em; font-weight: 600 }
.ring { fill: none; stroke: var(--primary-text); stroke-width: 2 }

.sharp-arcs, .suspect-arcs { fill: none; stroke-width: 4.6 }
.sharp-arcs { stroke: var(--sharp) }
.suspect-arcs { stroke: var(--suspect) }
.diamond { fill: var(--suspect); stroke: var(--card); stroke-width: 1.4 }
.comparison { fill: none; stroke: var(--suspect); stroke-width: 1.8; stroke-dasharray: 0 4 }

.legend { display: flex; flex-wrap: wrap; gap: 2px 9px; min-height: 1.75rem; padding: 0; list-style: none }
.legend li { display: flex; align-items: center; gap: 4px }
.legend li::before { content: "" }
.legend .suspect::before { width: 8px; height: 8px; rotate: 45deg; background: var(--suspect) }
.legend .sharp::before { width: 14px; height: 4px; border-radius: 2px; background: var(--sharp) }
.legend .inflow::before { width: 9px; height: 9px; border-radius: 50%; background: var(--water) }
.legend .section::before { width: 16px; border-top: 1px dashed }
.legend .unknown::before { width: 16px; height: 2px; background: repeating-linear-gradient(90deg, var(--unknown) 0 6px, transparent 6px 10px) }

.turner { display: flex; align-items: center; gap: 8px }
.turner input { flex: 1; min-width: 0 }
.turner span { min-width: 4.4rem; font-variant-numeric: tabular-nums }

/* Smaller windows */

@media (width < 1240px) {
  .masthead hgroup { display: grid }
  .results { grid-template: "findings" "drawings" "stations" "details" / minmax(0, 1fr) }
  .details { position: static; max-height: none }
  #station-rows { max-height: 14rem }
  .facts { grid-template-columns: repeat(auto-fit, minmax(13.5rem, 1fr)); gap: 10px 20px; align-items: start }
  .dials { max-width: 22rem }
}

@media (width < 860px) {
  .page { padding-inline: 10px }
  main { grid-template-columns: minmax(0, 1fr) }
  .inputs { display: contents }
  .inflows, .location { order: 1 }
  .editor { --code-min-height: 8rem; --code-max-height: 8rem }
}

@media (width < 560px) {
  .drawings { grid-template-columns: minmax(0, 1fr) }
  .findings header { flex-direction: column }
  .toolbar { --gap: 2px; flex: 1; justify-content: space-between }
  .toolbar svg { display: none }
}
