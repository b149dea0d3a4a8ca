.overview {
  padding: 0.6rem 1rem 0.4rem;
  border-bottom: 1px solid var(--border);
  background: var(--background);
  font-size: 0.8rem;
}

header { display: flex; flex-wrap: wrap; align-items: baseline; gap: 0.1rem 0.6rem; margin-bottom: 0.4rem; }
h2 { margin: 0; font: 700 1.3rem var(--font-heading); overflow-wrap: anywhere; }
.totals { margin: 0 auto 0 0; color: var(--muted-foreground); }

.legend { display: flex; flex-wrap: wrap; gap: 0 0.55rem; margin: 0; padding: 0; list-style: none; }
.legend li { margin: 0; }
.legend i { display: inline-block; width: 0.65em; height: 0.65em; margin-right: 0.35em; border-radius: 50%; background: currentColor; }

select { width: 6.5rem; height: 1.75rem; min-height: 0; padding-block: 0; font-size: 0.8rem; }

@media print {
  select { display: none; }
}

nav { display: flex; gap: 0; }

nav button {
  display: block;
  min-width: 0;
  padding: 0 0.4rem;
  overflow: hidden;
  border-left: 1px solid var(--input);
  border-radius: 0;
  color: var(--muted-foreground);
  font-size: 0.75rem;
  text-align: start;
  text-overflow: ellipsis;
  white-space: nowrap;
}

nav button:hover { color: var(--foreground); text-decoration: underline; }

/* The markers are placed in pixels, so this matches strip_height in drawing/strip.stet. */
.strip { position: relative; height: 72px; }
.strip svg { display: block; width: 100%; height: 100%; overflow: visible; }
.strip path { fill: none; stroke: currentColor; vector-effect: non-scaling-stroke; }

.marker {
  position: absolute;
  min-width: 20px;
  min-height: 0;
  padding: 0;
  border-radius: 4px;
  background: color-mix(in srgb, var(--destructive) 16%, transparent);
  translate: -50%;
}

.marker:hover { background: color-mix(in srgb, var(--destructive) 30%, transparent); }

.marker::after {
  content: "";
  position: absolute;
  inset: auto 0 1px;
  height: 7px;
  background: var(--destructive);
  mask: var(--wave) repeat-x;
}
