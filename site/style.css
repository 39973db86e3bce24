@import "stet/look";

@palette { color: #a8521c; gray: warm }

:root {
  --radius: 6px;
  --font-heading: "Iowan Old Style", Charter, Georgia, serif;
}

.app { display: flex; flex-direction: column; min-height: 100dvh }
h2 { font-size: 1.2rem }

.masthead {
  display: flex;
  flex-wrap: wrap;
  align-items: center;
  justify-content: space-between;
  gap: 0.75rem 2rem;
  padding: 0.7rem 1.25rem;
  color: var(--foreground);
  background: radial-gradient(36rem 9rem at 3rem 50%, #53341b, transparent), #211a15;

  h1 { display: flex; align-items: center; gap: 0.5rem; font-size: 1.4rem }
  h1 svg { color: #f0b068 }
  p { margin: 0; font-size: 0.82rem }
}

.totals {
  display: flex;
  gap: 2rem;
  margin: 0;

  div { display: flex; flex-direction: column-reverse }
  dt { font-size: 0.78rem; color: var(--muted-foreground) }
  dd { margin: 0; font-size: 1.25rem; font-weight: 600; line-height: 1.2 }
}

.stage {
  display: flex;
  flex-direction: column;
  gap: 1.5rem;
  padding: 1.25rem;

  .stack { --gap: 0.6rem }
}

label.inline { display: flex; align-items: center; gap: 0.75rem; white-space: nowrap }
.marker-list { --code-min-height: 5rem; --code-max-height: 10rem }
.shot-log { --code-min-height: 10rem; --code-max-height: max(14rem, 100dvh - 41rem) }
.problems { display: block; list-style: none; overflow-wrap: anywhere }

.stages {
  display: flex;
  flex-direction: column;
  height: 100%;

  [role=tablist] { flex: none; padding: 0.35rem 1.25rem 0; counter-reset: stage }

  [role=tab]::before {
    counter-increment: stage;
    content: counter(stage) / "";
    width: 1.3rem;
    border-radius: 50%;
    font-size: 0.75rem;
    line-height: 1.3rem;
    background: var(--muted);
  }

  [role=tab][aria-selected=true]::before { color: var(--primary-foreground); background: var(--primary) }
}

.fields { display: grid; grid-template-columns: repeat(auto-fit, minmax(9rem, 1fr)); gap: 0.75rem; align-items: start }
.number-field input { min-width: 0 }

.setups { display: grid; grid-template-columns: minmax(0, 1fr); gap: 0.5rem; margin: 0; padding: 0; list-style: none }

.setup {
  margin: 0;
  border: 1px solid var(--border);
  border-radius: var(--radius);
  background: var(--card);

  > button { display: flex; align-items: center; gap: 0.6rem; width: 100%; padding: 0.55rem 0.75rem; text-align: start }
  > .stack { padding: 0 0.75rem 0.75rem }
  .title { display: grid; flex: 1; overflow-wrap: anywhere }
  &.open { border-color: var(--primary) }
  &.open > button > svg { rotate: 90deg }
}

.diagnosis {
  display: flex;
  flex-wrap: wrap;
  align-items: center;
  gap: 0.5rem 1rem;
  padding: 0.6rem 0.75rem;
  border-radius: var(--radius);
  background: color-mix(in srgb, #e9a23b 18%, transparent);

  p { flex: 1 1 14rem; margin: 0 }
}

.shots { max-height: 24rem }
.shots tr:has(.excluded) { color: var(--muted-foreground); text-decoration: line-through }
