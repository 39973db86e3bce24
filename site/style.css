@import "stet/look";

@palette { color: #a8521c; gray: warm }

:root {
  --radius: 6px;
  --font-heading: "Iowan Old Style", Charter, Georgia, serif;
}

.app { display: flex; flex-direction: column; min-height: 100dvh }
h2 { font-size: 1.2rem }

.masthead {
  display: flex;
  flex-wrap: wrap;
  align-items: center;
  justify-content: space-between;
  gap: 0.75rem 2rem;
  padding: 0.7rem 1.25rem;
  color: var(--foreground);
  background: radial-gradient(36rem 9rem at 3rem 50%, #53341b, transparent), #211a15;

  h1 { display: flex; align-items: center; gap: 0.5rem; font-size: 1.4rem }
  h1 svg { color: #f0b068 }
  p { margin: 0; font-size: 0.82rem }
}

.totals {
  display: flex;
  gap: 2rem;

  div { display: flex; flex-direction: column-reverse }
  dt { font-size: 0.78rem; color: var(--muted-foreground) }
  dd { margin: 0; font-size: 1.25rem; font-weight: 600; line-height: 1.2 }
}

.stage {
  display: flex;
  flex-direction: column;
  gap: 1.5rem;
  padding: 1.25rem;

  .stack { --gap: 0.6rem }
}

label.inline { display: flex; align-items: center; gap: 0.75rem; white-space: nowrap }
.marker-list { --code-min-height: 5rem; --code-max-height: 10rem }
.shot-log { --code-min-height: 10rem; --code-max-height: max(14rem, 100dvh - 41rem) }
.problems { display: block; list-style: none; overflow-wrap: anywhere }
