@import "stet/look";

@palette { color: #1d6b63; gray: warm }

:root {
  --font-heading: "Iowan Old Style", "Palatino Linotype", Palatino, Georgia, serif;
}

.app { display: grid; grid-template: auto minmax(0, 1fr) / minmax(0, 1fr); height: 100dvh; }
.app > main { min-height: 0; }

.top-bar {
  display: flex;
  align-items: center;
  gap: 0.25rem;
  padding: 0.4rem 1rem;
  border-bottom: 1px solid var(--border);
}

.top-bar .name { font: 700 1.25rem var(--font-heading); }

.editor { height: 100%; --code-min-height: 100%; --code-max-height: 100%; }
