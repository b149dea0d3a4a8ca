@import "stet/look";

@palette { color: #1d6b63; gray: warm }

:root {
  --font-heading: "Iowan Old Style", "Palatino Linotype", Palatino, Georgia, serif;
  --wave: url(./wave.svg);
}

.app { display: grid; grid-template: auto minmax(0, 1fr) / minmax(0, 1fr); height: 100dvh; }
.app > main { min-height: 0; }

.editor {
  height: 100%;
  overflow: hidden;
  container-type: size;
  --radius: 0px;
  --code-min-height: calc(100cqh - 2px);
  --code-max-height: calc(100cqh - 2px);
}

.editor .is-marked {
  background: var(--destructive-soft);
  text-decoration: underline wavy var(--destructive) 1px;
  text-decoration-skip-ink: none;
  text-underline-offset: 3px;
}

.open-tab { display: flex; flex-direction: column; gap: 0; height: 100%; margin: 0; padding: 0; }
.scroller { flex: 1; min-height: 0; overflow: auto; }

/* A low window has no room to keep the overview in sight. */
@media (max-height: 36rem) {
  .open-tab { overflow: auto; }
  .scroller { flex: none; }
}

@media (prefers-reduced-motion: no-preference) {
  .scroller { scroll-behavior: smooth; }
}

/* Each group's color. */
.tone-0 { color: #e4703a; }
.tone-1 { color: #2a9d8f; }
.tone-2 { color: #6a7fdb; }
.tone-3 { color: #e0b230; }
.tone-4 { color: #c86bb0; }
.tone-5 { color: #7fae45; }
.tone-6 { color: #4db2dc; }
.tone-7 { color: #a07c5b; }

/* Each piece overlaps the next by a pixel, so that no seam shows. */
.strands { position: absolute; inset: 0; width: 100%; height: calc(100% + 1px); overflow: visible; pointer-events: none; }
.strands .children { fill: currentColor; }
.strands .adults { fill: none; stroke: currentColor; stroke-width: 1.25px; vector-effect: non-scaling-stroke; opacity: 0.7; }
.faded path:not(.followed) { opacity: 0.25; }

path.followed {
  fill: none;
  stroke: var(--foreground);
  stroke-width: 3px;
  vector-effect: non-scaling-stroke;
}

.draft {
  margin-bottom: 0.4rem;
  padding: 0.35rem 0.6rem;
  border-left: 3px solid var(--destructive);
  background: var(--destructive-soft);
  font-size: 0.8rem;
}

.draft p { margin: 0; }

@media screen {
  .paper-only { display: none; }
}

/* Paper gets only the open tab, so everything round it stops being a box that scrolls. */
@media print {
  .app, .app :has(.open-tab), .open-tab, .scroller { display: block; position: static; height: auto; overflow: visible; contain: none; }
  .app main :has(.open-tab) > :not(:has(.open-tab), .open-tab) { display: none; }
  .app { print-color-adjust: exact; }
}
