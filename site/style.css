@import "stet/look";

@palette { color: #0f6b78; gray: warm }

:root {
  --font-heading: "Iowan Old Style", "Palatino Linotype", Palatino, Georgia, serif;
  --font-size: 14px;
  --paper: light-dark(#fffdf7, #211e1b);
  --chosen: #1546d8;
  --guess: light-dark(#854400, #f2b866);
}

html { background: light-dark(#f3eee3, #161412) }

.app { max-width: 1800px; margin: auto; padding: 0 20px 20px }

.top-bar {
  display: flex;
  flex-wrap: wrap;
  align-items: center;
  justify-content: space-between;
  gap: 8px 24px;
  padding: 14px 0 12px;
}

.top-bar h1 { font-size: 1.5rem; margin: 0 }

/* It comes unasked, so it has to be in view however far the page is scrolled. */
.no-longer-kept { position: sticky; top: 8px; z-index: 3; margin-bottom: 12px }

.sheet, .side-panel {
  background: var(--paper);
  border: 1px solid var(--border);
  border-radius: 12px;
}

.canvas { margin: 8px }

#section { display: block; width: 100%; margin: auto; user-select: none }

#section .paper { fill: transparent }
#section .bed, #section .layer, #section .cut-mark { cursor: pointer }
#section .bed:hover, #section .layer:hover > rect { filter: brightness(1.08) }

#section .chosen, #section .proposed {
  stroke: var(--chosen);
  stroke-width: 3;
  stroke-linejoin: round;
  filter: drop-shadow(0 0 1.5px white);
  pointer-events: none;
}

#section .proposed { stroke-dasharray: 8 5 }

.toolbar { display: flex; flex-wrap: wrap; align-items: center; gap: 4px }

.decision { display: flex; gap: 6px }
.decision .pin[aria-pressed="true"], .standing-pinned { background: #0f5c68; color: white }
.decision .cut[aria-pressed="true"], .standing-cut { background: #b3261e; color: white }

main { display: grid; gap: 16px; grid-template-columns: minmax(0, 1fr) }

.side-panel { display: flex; flex-direction: column; min-height: 0 }
.side-panel [role="tablist"] { flex: none; padding: 4px 16px 0 }
.side-panel [role="tabpanel"] { padding: 12px 16px 16px; overflow-y: auto }
.side-panel [role="tabpanel"] > * + :not(dialog) { margin-top: 14px }
.side-panel h2 { font-size: 1.1rem; margin: 0 }
.side-panel :is(td, th) { padding: 4px 6px }
.side-panel tr { --row-background: var(--paper) }
.side-panel th { background: var(--paper) }

/* On a wide screen the page fits the window, so the section stays in view while a log is edited. */
@media screen and (min-width: 1100px) {
  .app { display: flex; flex-direction: column; height: 100dvh; min-height: 640px }
  main { flex: 1; min-height: 0; grid-template-columns: minmax(0, 1fr) 510px }
  .sheet { display: flex; flex-direction: column; min-height: 0 }
  .canvas { flex: 1; display: flex; container-type: size }

  /* The drawing has to fill its element exactly, for the pointer's position to be right. */
  #section { width: min(100cqw, 100cqh * var(--aspect)) }
}

.swatch { flex: none; width: 24px; height: 24px }

.layer-name { display: flex; align-items: center; gap: 8px; text-align: start; line-height: 1.2 }
.layer-name small { display: block; color: var(--muted-foreground); white-space: nowrap }

.connections tr:has([aria-current="true"]) { --row-background: color-mix(in srgb, var(--chosen) 12%, var(--paper)) }
.connections tr:has(.cut[aria-pressed="true"]) .soil { text-decoration: line-through }
.connections .decision { justify-content: end }
.connections .decision button { width: 32px; min-height: 30px; height: 30px; padding: 0 }
.connections .decision span { position: absolute; clip-path: inset(50%) }

.settings { display: grid; gap: 8px }
.slider { display: flex; align-items: center; gap: 10px; font-weight: normal }
.slider > :first-child { flex: 0 0 12em }
.slider input { flex: 1; min-width: 0 }
.slider .number { flex: 0 0 2.8em; text-align: end }

/* A tick moves the box, so a wider label would put Release all under a double click. */
.first-rock label { width: fit-content; font-weight: normal }
.first-rock p { margin: 4px 0 0; color: var(--guess); overflow-wrap: anywhere }

/* A finger that moves sideways drags the column. Chromium ignores this on the parts of an SVG. */
#section { touch-action: pan-y pinch-zoom }
#section .probe { cursor: ew-resize }

.point-picker { display: grid; grid-template-columns: 10em minmax(0, 1fr); align-items: end; gap: 16px }

.figures { display: grid; grid-template-columns: repeat(6, 1fr); gap: 8px }
.figures > div { grid-column: span 2; display: block; padding: 8px 10px; border-radius: 8px; background: var(--muted) }
.figures > :is(.vs30, .site-class) { grid-column: span 3 }
.figures dt { font-size: 0.8rem; color: var(--muted-foreground) }
.figures dd { margin: 0; font-size: 1.2rem; font-weight: 600; font-variant-numeric: tabular-nums }

.column .layer-name { white-space: normal }

.figures :is(.guess, .caveat), .column .guess { color: var(--guess); font-weight: 500 }
.figures :is(.guess, .caveat) { margin-top: 4px; font-size: 0.85rem; line-height: 1.25 }
.figures .guess, .column small { white-space: normal; overflow-wrap: anywhere }

/* A log's tab has a set width, or a new name would move the next one from under the pointer. */
.side-panel [role="tab"]:nth-child(n + 3) { flex: 1 1 0; min-width: 0 }

.ends-in-view { display: flex; min-width: 0; white-space: pre }
.ends-in-view > :first-child { overflow: hidden; text-overflow: ellipsis }

/* A long log scrolls, and the reason for a refusal has to stay in view. */
.refusal {
  position: sticky;
  bottom: 8px;
  z-index: 2;
  margin: 0 8px 8px;
  display: flex;
  align-items: center;
  justify-content: space-between;
  gap: 8px;
}

.hole-fields { display: grid; grid-template-columns: 1fr 1.2fr 1.1fr; align-items: end; gap: 10px }
.hole-fields input { min-width: 0 }

.side-panel .log :is(td, th) { padding: 3px 2px }
.log :is(input, select, button), .new-layer :is(input, select) { min-height: 32px; font-size: 0.8rem }
.log select, .new-layer select { width: 100%; padding-inline: 5px 16px; background-position: right 10px center, right 5px center }
.log input { width: 4.4em; padding-inline: 6px; text-align: end }
.log .layer-name { gap: 4px }
.log .speed input { width: 3.5em }
.log button { width: 28px; min-width: 0; padding: 0 }

/* Beside the drawing, a layer's six cells have to fit on one line with no word cut short. */
@media (min-width: 1100px) {
  .side-panel .log :is(td, th) { padding-inline: 1px }
  .log th { white-space: normal }
  .log :is(input, select), .new-layer :is(input, select) { font-size: 0.75rem }
  .log input { padding-inline: 4px }
  .log .swatch { width: 16px; height: 16px }
  .log :is(td, th):last-child { width: 24px !important; min-width: 0 !important }
  .log button { width: 24px }
}

.new-layer { display: grid; grid-template-columns: 4.8em 1.2fr 1fr 1.15fr 4.4em; gap: 8px 4px; max-width: none }
.new-layer > :not(label) { grid-column: 1 / -1 }
.new-layer .submit { display: flex; align-items: center; justify-content: space-between; gap: 16px }
.new-layer button { flex: none }

dialog.paste { width: min(36rem, 100vw - 2rem) }
.paste textarea { min-height: 9lh; max-height: 40dvh; font-family: ui-monospace, monospace }
.known-words p { margin: 0 0 4px; font-size: 0.8rem }

.replace p { overflow-wrap: anywhere }

dialog.help { width: min(38rem, 100vw - 2rem) }
.help h2 { outline: none }
.help p { margin: 10px 0; color: inherit }

@media (max-width: 640px) {
  .app { padding: 0 8px 8px }
  .top-bar h1 { font-size: 1.3rem }
  .toolbar { width: 100%; justify-content: space-between; gap: 0 }
  .toolbar button:not(.icon) { padding-inline: 8px }
  .side-panel [role="tablist"], .side-panel [role="tabpanel"] { padding-inline: 10px }
  .connections .swatch { display: none }
  .figures dd { font-size: 1rem }
  .figures > :is(.vs30, .site-class) { padding-inline-end: 2px }
  .side-panel .column :is(td, th) { padding-inline: 4px }
  .column th { white-space: normal }
  .new-layer { grid-template-columns: 1fr 1fr; gap: 8px }
  .slider { flex-wrap: wrap; row-gap: 0 }
  .slider > :first-child { flex-basis: 100% }

  /* Each layer of a log takes two lines. */
  .log thead { display: none }
  .log tbody tr { display: grid; grid-template-columns: 1fr 1fr 72px; padding: 4px 0; border-bottom: 1px solid var(--border) }
  .log td { width: auto; max-width: none; border: none }
  .log td:nth-child(6) { grid-area: 1 / 3; text-align: end }
  .log td:nth-child(3) { grid-column: 1 }
  .log td:only-child { grid-column: 1 / -1 }
  .log input { flex: 1 }
  .log .layer-name::after { content: "m"; padding-inline-end: 6px }
  .log .speed { display: flex; align-items: center; gap: 2px }
  .log .speed::after { content: "m/s"; font-size: 0.8rem }
  .hole-fields { grid-template-columns: 1fr 1.5fr 1.3fr }
}
