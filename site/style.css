@import "stet/look";

@palette { color: #1d6b63; gray: warm }

:root {
  --font-heading: "Iowan Old Style", "Palatino Linotype", Palatino, Georgia, serif;
  --wave: url(./wave.svg);
}

.app { display: grid; grid-template: auto minmax(0, 1fr) / minmax(0, 1fr); height: 100dvh; }
.app > main { min-height: 0; }

.top-bar {
  display: flex;
  align-items: center;
  gap: 0.25rem;
  padding: 0.4rem 1rem;
  border-bottom: 1px solid var(--border);
}

.top-bar .name { font: 700 1.25rem var(--font-heading); }

.editor {
  height: 100%;
  overflow: hidden;
  container-type: size;
  --radius: 0px;
  --code-min-height: calc(100cqh - 2px);
  --code-max-height: calc(100cqh - 2px);
}

.editor mark {
  background: var(--destructive-soft);
  text-decoration: underline wavy var(--destructive) 1px;
  text-decoration-skip-ink: none;
  text-underline-offset: 3px;
}

.preview { height: 100%; overflow: auto; }

/* Each group's color. */
.tone-0 { color: #e4703a; }
.tone-1 { color: #2a9d8f; }
.tone-2 { color: #6a7fdb; }
.tone-3 { color: #e0b230; }
.tone-4 { color: #c86bb0; }
.tone-5 { color: #7fae45; }
.tone-6 { color: #4db2dc; }
.tone-7 { color: #a07c5b; }

.strands { position: absolute; inset: 0; width: 100%; height: 100%; overflow: visible; }
.strands .children { fill: currentColor; }
.strands .adults { fill: none; stroke: currentColor; stroke-width: 1.25px; vector-effect: non-scaling-stroke; opacity: 0.7; }
