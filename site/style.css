@import "stet/look";

@palette { color: #a8521c; gray: warm }

:root {
  --radius: 6px;
  --font-heading: "Iowan Old Style", Charter, Georgia, serif;
}

.app { display: flex; flex-direction: column; min-height: 100dvh }
h2 { font-size: 1.2rem }

.masthead {
  display: flex;
  flex-wrap: wrap;
  align-items: center;
  justify-content: space-between;
  gap: 0.75rem 2rem;
  padding: 0.7rem 1.25rem;
  color: var(--foreground);
  background: radial-gradient(36rem 9rem at 3rem 50%, #53341b, transparent), #211a15;

  h1 { display: flex; align-items: center; gap: 0.5rem; font-size: 1.4rem }
  h1 svg { color: #f0b068 }
  p { margin: 0; font-size: 0.82rem }
}

.totals {
  display: flex;
  gap: 2rem;
  margin: 0;

  div { display: flex; flex-direction: column-reverse }
  dt { font-size: 0.78rem; color: var(--muted-foreground) }
  dd { margin: 0; font-size: 1.25rem; font-weight: 600; line-height: 1.2 }
}

.stage {
  display: flex;
  flex-direction: column;
  gap: 1.5rem;
  padding: 1.25rem;
  scroll-padding: 1.25rem;

  .stack { --gap: 0.6rem }
}

label.inline { display: flex; align-items: center; gap: 0.75rem; white-space: nowrap }
.stage .drop-zone { padding: 0; border: 0 }
.stage .drop-zone.dropping { outline: 2px dashed var(--primary); outline-offset: 0.5rem }
.onward { flex: none; align-self: end }
.marker-list { --code-min-height: 5rem; --code-max-height: 10rem }
.shot-log { --code-min-height: 10rem; --code-max-height: max(14rem, 100dvh - 41.75rem) }
.problems { display: block; list-style: none; overflow-wrap: anywhere }

.stages {
  display: flex;
  flex-direction: column;
  height: 100%;

  [role=tablist] { flex: none; padding: 0.35rem 1.25rem 0; counter-reset: stage }

  [role=tab]::before {
    counter-increment: stage;
    content: counter(stage) / "";
    width: 1.3rem;
    border-radius: 50%;
    font-size: 0.75rem;
    line-height: 1.3rem;
    background: var(--muted);
  }

  [role=tab][aria-selected=true]::before { color: var(--primary-foreground); background: var(--primary) }
}

.fields { display: grid; grid-template-columns: repeat(auto-fit, minmax(9rem, 1fr)); gap: 0.75rem; align-items: start }
.number-field input { min-width: 0 }

.setups { display: grid; grid-template-columns: minmax(0, 1fr); gap: 0.5rem; margin: 0; padding: 0; list-style: none }

.setup {
  margin: 0;
  border: 1px solid var(--border);
  border-radius: var(--radius);
  background: var(--card);

  > button { display: flex; align-items: center; gap: 0.6rem; width: 100%; padding: 0.55rem 0.75rem; text-align: start }
  > .stack { padding: 0 0.75rem 0.75rem }
  .title { display: grid; flex: 1; overflow-wrap: anywhere }
  &.open { border-color: var(--primary) }
  &.open > button > svg { rotate: 90deg }
}

.diagnosis {
  display: flex;
  flex-wrap: wrap;
  align-items: center;
  gap: 0.5rem 1rem;
  padding: 0.6rem 0.75rem;
  border-radius: var(--radius);
  background: color-mix(in srgb, #e9a23b 18%, transparent);

  p { flex: 1 1 14rem; margin: 0 }
}

.shots { --row-background: var(--card); max-height: 24rem }
.shots tr:has(.excluded) { color: var(--muted-foreground); text-decoration: line-through }

.stage input[type=search] { flex: 0 1 12rem; width: 12rem }
.released tr:has([aria-pressed=true]) { --row-background: var(--muted) }

/* It stays on the screen, however far down the tables someone has scrolled. */
.to-drawings { position: sticky; bottom: 0.75rem; z-index: 5; align-self: center; background: var(--card); box-shadow: 0 2px 10px #0005 }

.tally {
  margin: 0;
  padding: 0;

  li { display: grid; grid-template-columns: 4.2rem 9.5rem 1fr; align-items: center; margin: 0.25rem 0 }
  .bar { display: flex; align-items: center; gap: 0.4rem }
  i { height: 0.9rem; border-radius: 2px; transition: width 0.2s }
}

@media screen and (min-width: 1040px) {
  .app { height: 100dvh }
  .app > main { flex: 1; min-height: 0 }
  .stage { flex: 1; overflow-y: auto }
  .to-drawings { display: none }
  .preview { height: 100%; overflow-y: auto }

  /* Both drawings fit in the window's height. */
  .preview > * { align-self: center; width: min(100%, max(36rem, (100dvh - 13.5rem) * 8 / 7)) }
}

@media (max-width: 30rem) {
  .stages [role=tab]::before { display: none }
}

/* The drawings */

.preview {
  --marker: #7fd6c2;
  --station: #8fc1f5;
  --missed: #ff7a6b;
  display: flex;
  flex-direction: column;
  gap: 0.6rem;
  padding: 0.8rem 1.25rem;
  color: var(--foreground);
  background: #17120f;

  select { width: auto }

  /* The zoom buttons stand in a strip of their own, so that they cover no find. */
  .zoomable { margin-top: 0.4rem; padding-right: 2.4rem }
  .zoomable-buttons { flex-direction: column; inset: auto 0 0.25rem auto }
}

.key {
  display: flex;
  flex-wrap: wrap;
  gap: 0.2rem 1rem;
  margin-block: 0;
  padding: 0;
  font-size: 0.78rem;
  color: var(--muted-foreground);

  li { display: flex; align-items: center; gap: 0.35rem; margin: 0 }
  i { width: 0.7rem; height: 0.7rem; border-radius: 50% }
  .key-marker { border-radius: 0; background: var(--marker); clip-path: polygon(50% 0, 100% 90%, 0 90%) }
  .key-station { border: 2px solid var(--station) }
  .key-find { background: linear-gradient(hsl(58 75% 68%), hsl(343 75% 68%), hsl(268 75% 68%)) }
  .key-stray { border: 1.5px dotted #e8dccd }
}

.chosen-find {
  display: flex;
  flex-wrap: wrap;
  justify-content: center;
  gap: 0 1rem;
  margin: 0;
  padding: 0.35rem 0.75rem;
  border-radius: var(--radius);
  background: #251d17;
}

.drawing {
  display: block;
  width: 100%;
  font-size: 13px;
  stroke-width: calc(1px * var(--size));

  text { fill: #b5a695; text-anchor: middle; dominant-baseline: central }
  .ground { fill: #2b2119; stroke: #7d6650 }
  .rule { stroke: #54432f }
  .compass path { fill: #b5a695 }
  .find { stroke: #17120f; cursor: pointer; transition: opacity 0.2s }
  .find:hover { stroke: white }
  .outline { fill: none; stroke-width: calc(2px * var(--size)); stroke-linecap: round; stroke-linejoin: round }
  .faded { opacity: 0.3 }
  .stray { fill: transparent; stroke: #e8dccd; stroke-dasharray: calc(2px * var(--size)) }
  .chosen { fill: none; stroke: white; stroke-width: calc(2px * var(--size)) }
  .marker, .station, .sight, .chosen, .outline { pointer-events: none }
  .marker * { fill: var(--marker) }
  .station :is(circle, path) { fill: none; stroke: var(--station); stroke-width: 1.5px }
  .station text { fill: var(--station) }
  .sight { stroke: var(--station) }
  .missed { --station: var(--missed) }
  .sight.excluded { stroke: #8b7d6e; stroke-dasharray: calc(5px * var(--size)) }
}
