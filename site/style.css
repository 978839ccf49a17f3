@import "stet/look";

@palette { color: #f2b84b; gray: cool }

:root {
  --night: #11141f;
  --sheet: #191d2c;
  --chalk: #f3ecdc;
  --faint: #a3a9c0;
  --rule: #2d3349;
  --brass: #f2b84b;
  --alarm: #ff8f8f;
  --home: #8fe0b0;
  --font-heading: "Iowan Old Style", "Palatino Linotype", Palatino, Georgia, "Liberation Serif", serif;
  --radius: 10px;
}

/* The look's grays give way to the blues of the night. */
.page {
  --background: var(--night);
  --card: var(--sheet);
  --popover: var(--sheet);
  --muted: #282e45;
  --secondary: #282e45;
  --accent: #343b58;
  --border: var(--rule);
}

html { background: var(--night) }
body { background: none }

.bell-1 { --wool: #ff8a70 }
.bell-2 { --wool: #f7c44f }
.bell-3 { --wool: #8fd16f }
.bell-4 { --wool: #4fcbd1 }
.bell-5 { --wool: #7f9fff }
.bell-6 { --wool: #d890f0 }

/* The page has three columns, and then two, and on a phone just one. */

.page {
  display: grid;
  grid-template: "desk loom settings" / minmax(18rem, 20rem) minmax(28rem, min(56vh, 36rem)) 17rem;
  justify-content: center;
  align-items: start;
  gap: 2.5rem;
  min-height: 100dvh;
  padding: 1.5rem;
  background: radial-gradient(70rem 40rem at 50% -8rem, #272c48, transparent) no-repeat var(--night);
  color: var(--chalk);
  font-size: 0.9375rem;
}

.desk, .settings { position: sticky; top: 1.5rem; display: grid; gap: 1.5rem }
.desk { grid-area: desk }
.loom { grid-area: loom }
.settings { grid-area: settings }

h1 { margin: 0.5rem 0 0.9rem; font-size: 2.7rem; font-weight: 400; line-height: 1.05 }
h1 em { display: block; color: var(--brass) }
h2 { margin: 0; font: 1.35rem var(--font-heading) }
.intro p { margin: 0; font-size: 1rem }
.hint { margin: 0; color: var(--faint); font-size: 0.85rem }

.toolbar { display: grid; gap: 0.5rem }
.ring { height: 3rem; font-size: 1.1rem }
.edit-buttons { display: flex; gap: 0.5rem }
.edit-buttons button, .segmented button { flex: 1 }
.segmented { display: flex; width: auto }
.open-drawer, .open-verdict { display: none }

.settings section, .drawer section { display: grid; gap: 0.6rem }
.pace { display: grid; grid-template-columns: minmax(0, 1fr) auto; align-items: center; gap: 0.75rem }

.examples { display: grid; gap: 0.1rem; margin-inline: -0.5rem }

.examples button {
  display: grid;
  grid-template-columns: 1.75rem 1fr;
  align-items: center;
  gap: 0.75rem;
  padding: 0.3rem 0.5rem;
  border-radius: var(--radius);
  line-height: 1.3;
  text-align: start;
}

.examples button:hover { background: #ffffff12 }
.examples small { display: block; color: var(--faint) }
.examples svg { width: 1.75rem; height: 2rem; overflow: visible }

.examples path {
  fill: none;
  stroke: var(--wool);
  stroke-width: 2;
  stroke-linecap: round;
  vector-effect: non-scaling-stroke;
}

.outcome { display: grid; gap: 1.5rem }
.extras { display: flex; gap: 0.5rem }
.extras > button { flex: 1 }

.verdict { display: grid; gap: 0.6rem }
.verdict p { display: grid; grid-template-columns: 1.1rem 1fr; gap: 0.6rem; margin: 0 }
.verdict svg { margin-top: 0.2rem; color: var(--faint) }
.verdict .good svg { color: var(--home) }
.verdict .flawed svg { color: var(--alarm) }

/* These stick to the window, so whatever doesn't fit in it has to scroll inside them. */
@media (width > 74rem) {
  .method .desk, .settings {
    top: 1rem;
    max-height: calc(100dvh - 2rem);
    margin: -0.5rem;
    padding: 0.5rem;
    overflow-y: auto;
  }
}

@media (max-width: 74rem) {
  .page {
    grid-template: "desk loom" auto "settings loom" 1fr / minmax(18rem, 20rem) minmax(23rem, 32rem);
    gap: 1.75rem;
    padding-bottom: 6rem;
  }

  .desk, .settings { position: static }

  /* Stop has to stay in reach while the window follows the bells. */
  .toolbar {
    position: fixed;
    z-index: 1;
    inset: auto 0 0;
    grid-template-columns: minmax(auto, 16rem) max-content;
    justify-content: center;
    padding: 0.6rem 0.75rem;
    background: var(--night);
    box-shadow: 0 -1px var(--rule);
  }

  .toolbar button { height: 2.75rem; padding-inline: 0.6rem }
  .toasts { --toasts-inset: auto 1rem 5rem auto }
}

@media (max-width: 47rem) {
  .page {
    grid-template: "intro" "switch" "loom" "outcome" / minmax(0, 32rem);
    gap: 1.25rem;
    padding: 0.75rem 0.5rem 6rem;
  }

  /* Nothing above the sheet grows with the plait, so the bells are always on the first screen. */
  .desk { display: contents }
  .intro { grid-area: intro }
  .method-switch { grid-area: switch; display: flex; align-items: center; justify-content: space-between }
  .open-verdict { display: block; margin-block: -0.5rem }

  /* When the sheet grows, the browser mustn't scroll it away to keep the verdict still. */
  .desk > .outcome { grid-area: outcome; overflow-anchor: none }
  .intro, .method-switch, .desk > .outcome { padding-inline: 0.5rem }
  h1 { margin-bottom: 0.5rem; font-size: 1.7rem }
  h1 em { display: inline }

  /* The settings move to a drawer. Labels go under their icons, to make room for its button. */
  .settings { display: none }
  .toolbar { grid-template-columns: minmax(auto, 16rem) auto auto; gap: 0.25rem; padding-inline: 0.5rem }
  .edit-buttons { gap: 0.25rem }

  .toolbar button:not(.ring) {
    display: flex;
    flex-direction: column;
    gap: 0.15rem;
    min-width: clamp(2.75rem, 14vw, 4rem);
    padding: 0 0.2rem;
    font-size: 0.72rem;
    line-height: 1;
  }

  .toolbar button:not(.ring) svg { width: 1.1rem; height: 1.1rem }
}

/* On a phone that's held sideways, a notice above the toolbar would cover the bells. */
@media (max-width: 47rem) and (max-height: 28rem) {
  .toasts { --toasts-inset: 0.5rem 1rem auto auto }
}

/* Nor may a notice cover "Weave again", which may need another press. */
.page:has(.drawer) .toasts { --toasts-inset: 0.5rem 1rem auto auto }

.drawer { display: flex; flex-direction: column; gap: 0; max-height: 85dvh; padding: 0 }
.drawer::backdrop { background: #0006; backdrop-filter: none }
.drawer-body { display: grid; gap: 1rem; padding: 1rem; overflow-y: auto; overscroll-behavior: contain }
.drawer h2 { font-size: 1.15rem }
.drawer section { scroll-margin-top: 1rem; outline: none }
.drawer .examples { grid-template-columns: 1fr 1fr }
.drawer .examples button { gap: 0.5rem }

.drawer footer {
  display: grid;
  grid-template-columns: 1fr auto;
  gap: 0.5rem;
  margin: 0;
  padding: 0.6rem 0.5rem;
  box-shadow: 0 -1px var(--rule);
}

.drawer footer button { height: 2.75rem }

.help { width: min(38rem, 100% - 1.5rem); max-width: none }
.help header { display: flex; align-items: center; justify-content: space-between }
.help h2 { font-size: 1.6rem }
.help h3 { font: 1.25rem var(--font-heading); color: var(--brass) }

/* The loom. It's 470 units wide, of which the SVG has 288, and its lengths match src/sheet.stet. */

.loom {
  --unit: calc(100cqw / 470);
  container-type: inline-size;
  position: relative;
  border-radius: 1rem;
  background: var(--sheet);
  box-shadow: 0 0 0 1px var(--rule), 0 1rem 1.5rem #0005;
  user-select: none;
  -webkit-user-select: none;
}

.lanes {
  position: relative;
  display: block;
  width: calc(288 * var(--unit));
  margin: 0 0 calc(10 * var(--unit)) calc(32 * var(--unit));
  overflow: visible;
  cursor: crosshair;
  touch-action: manipulation;
}

.lanes:focus { outline: none }
.loom:has(.lanes:focus-visible) { outline: 2px solid var(--brass) }

/* Shapes come and go during a stroke, so the pointer must hold on to the sheet itself. */
.lanes * { pointer-events: none }

/* src/press.stet takes no stroke below a method's first lead. This keeps the crosshair and the focus away too. */
.later-leads { position: absolute; inset: calc(var(--from) * var(--unit)) 0 0 }

.lanes path { stroke-linecap: round; stroke-linejoin: round }
.pegs { stroke: #454d6b; stroke-width: 3 }

.beam { fill: #5b4636 }
.rope { stroke: var(--wool); stroke-width: 2 }
.rope-end, .bronze { fill: var(--wool) }
.clapper { fill: color-mix(in srgb, var(--wool) 55%, black) }
.lip { stroke: #0004; stroke-width: 1.2 }
.bell text { fill: var(--night); font-size: 15px; font-weight: 700; text-anchor: middle }
.bell.own .bronze { stroke: var(--chalk); stroke-width: 2 }

.own { --thickness: 10px }
.woven { --thickness: 5px; --strand: color-mix(in srgb, var(--wool) 78%, var(--sheet)) }
.strand { fill: none; stroke: var(--strand, var(--wool)); stroke-width: var(--thickness) }

.lanes .shadow {
  fill: none;
  stroke: var(--sheet);
  stroke-width: calc(var(--thickness) + 5px);
  stroke-linecap: butt;
}

/* The other five grow down from their bells. */
@media (prefers-reduced-motion: no-preference) {
  .woven { animation: weave-in 0.9s ease-out }
}

@keyframes weave-in {
  from { clip-path: inset(-10px -10px 100%) view-box }
  to { clip-path: inset(-10px -10px 0%) view-box }
}

.knot { fill: var(--night) }
.end-knot { stroke: var(--chalk); stroke-width: 3 }

.ink { fill: none; stroke: var(--chalk); stroke-width: 1.5; stroke-linejoin: round; opacity: 0.7 }
.slip { fill: var(--sheet); stroke: var(--chalk); stroke-width: 1.5 }
.slip-trail { stroke: var(--chalk); stroke-width: 1.5; stroke-dasharray: 0 5; opacity: 0.8 }

.invitation {
  position: absolute;
  top: calc(195 * var(--unit));
  left: calc(76 * var(--unit));
  width: calc(200 * var(--unit));
  margin: 0;
  padding: 0.5rem;
  background: var(--sheet);
  font: italic calc(21 * var(--unit)) / 1.3 var(--font-heading);
  text-align: center;
  pointer-events: none;
}

.redrawing .rows { opacity: 0.15 }

.rows {
  position: absolute;
  inset: calc(70.5 * var(--unit)) 0 auto;
  margin: 0;
  padding: 0;
  list-style: none;
  font-variant-numeric: tabular-nums;
}

/* Each row is placed by its index, since rounded heights would add up over a long course. */
.rows li {
  position: absolute;
  inset: calc(var(--index) * 27 * var(--unit)) 0 auto;
  display: grid;
  grid-template-columns: calc(28 * var(--unit)) 1fr calc(84 * var(--unit)) calc(66 * var(--unit));
  align-items: center;
  height: calc(27 * var(--unit));
  margin: 0;
  scroll-margin-block: 8rem;
  line-height: 1;
}

.row-number, .note { color: var(--faint); font-size: calc(11.5 * var(--unit)); white-space: nowrap }
.row-number { text-align: end }
.note { grid-area: 1 / 4; padding-left: calc(5 * var(--unit)) }

.figures { grid-column: 3; display: flex; font-size: calc(15 * var(--unit)) }
.figures span { flex: 1; color: var(--faint); text-align: center }
.figures .own { color: var(--wool); font-weight: 800 }

.added .note { font-style: italic }
.repeat { background: #ff5d5d26; box-shadow: inset 3px 0 var(--alarm) }
.repeat .note { color: var(--alarm); font-style: normal }
.finish { background: #8fe0b017 }
.finish .note { color: var(--home); font-style: normal }

/* A lead's end is ruled off, and its number goes under any note. */
.rows li:has(.lead-end) { grid-template-rows: auto 1fr; border-bottom: 1px solid #f2b84b99 }
.row-number, .figures { grid-row: 1 / -1 }

.lead-end {
  grid-area: 2 / 4;
  padding-left: calc(5 * var(--unit));
  color: var(--brass);
  font-size: calc(11.5 * var(--unit));
}

/* Ringing */

.rows li[aria-current] { background: #ffffff1c }
.rows .repeat[aria-current] { background: #ff5d5d55 }
.figures .struck { color: var(--wool); font-weight: 800; scale: 1.4 }

.light { fill: var(--wool); stroke: white; stroke-width: 2.5 }
.ripple { fill: var(--wool); opacity: 0 }

@media (prefers-reduced-motion: no-preference) {
  .ripple { animation: ripple 0.4s ease-out }
  .swing-left { animation: swing-left 1s ease-in-out }
  .swing-right { animation: swing-right 1s ease-in-out }
}

@keyframes ripple { from { scale: 0.4; opacity: 0.8 } }

@keyframes swing-left {
  12% { rotate: 20deg }
  45% { rotate: -10deg }
  75% { rotate: 4deg }
}

@keyframes swing-right {
  12% { rotate: -20deg }
  45% { rotate: 10deg }
  75% { rotate: -4deg }
}
