.band {
  position: relative;
  z-index: 2;
  grid-column: 2;
  display: flex;
  align-items: stretch;
  justify-content: start;
  gap: 0;
  height: auto;
  padding: 0;
  border: 0;
  border-radius: 0.5rem;
  background: var(--card);
  box-shadow: inset 0 0 0 1px var(--border);
  font-size: 0.8rem;
  line-height: 1.3;
  text-align: start;
  white-space: normal;
  scroll-margin: 1.5rem;
}

.band:hover { box-shadow: inset 0 0 0 1px var(--input); }
.journey { background: var(--background); box-shadow: none; }
.gap { background: repeating-linear-gradient(-45deg, var(--destructive-soft) 0 6px, var(--card) 6px 12px); }

.ribbon { position: relative; flex: none; min-width: 1.9rem; padding: 0.4rem 0; text-align: center; }

.heads {
  display: inline-block;
  min-width: 1.55rem;
  padding: 0 0.25rem;
  border-radius: 1rem;
  background: var(--card);
  box-shadow: 0 0 0 1px rgb(0 0 0 / 0.25);
  font-variant-numeric: tabular-nums;
  line-height: 1.55rem;
}

.words {
  position: relative;
  display: flex;
  flex-wrap: wrap;
  align-content: start;
  align-items: baseline;
  column-gap: 0.45rem;
  min-width: 0;
  padding: 0.4rem 0.4rem 0.45rem 0.6rem;
  overflow-wrap: anywhere;
}

strong { font: 700 0.98rem / 1.25 var(--font-heading); }
.journey strong { font-size: 0.85rem; font-style: italic; }
.when { color: var(--muted-foreground); font-size: 0.72rem; font-variant-numeric: tabular-nums; }
.who, .adults, i, .flag { flex-basis: 100%; }
.adults :global(svg) { margin-right: 0.2em; vertical-align: -0.12em; }
.sum, i { color: var(--muted-foreground); }
.sum { display: inline-block; }

.flag { margin-top: 0.2rem; color: var(--destructive); font-weight: 600; }
.gap strong { color: var(--destructive); }

/* A band in trouble is underlined, as a spelling checker would underline a word. */
.troubled { padding-bottom: 0.5rem; box-shadow: inset 0 0 0 1px var(--destructive); }
.troubled:not(.gap) { background: var(--destructive-soft); }

.troubled::after {
  content: "";
  position: absolute;
  inset: auto 0.25rem 0.15rem;
  height: 7px;
  background: var(--destructive);
  mask: var(--wave) repeat-x;
}

/* The band of the line that the caret is in, and those that a followed person isn't in. */
@media screen {
  .current { outline: 2px solid var(--ring); }
}

.aside > span { opacity: 0.35; }

@media screen and (max-width: 38rem) {
  .band, .journey strong { font-size: 0.72rem; }
  strong { font-size: 0.82rem; }
  .when { font-size: 0.64rem; }
  .ribbon { min-width: 1.6rem; }
  .heads { min-width: 1.3rem; line-height: 1.3rem; }
  .words { padding-inline: 0.3rem 0.15rem; }
  .adults :global(svg) { display: none; }
}

@media print {
  .band { break-inside: avoid; }
}
