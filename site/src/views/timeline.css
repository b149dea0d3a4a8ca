.timeline {
  display: grid;
  grid-template-columns: 3rem minmax(0, 1fr);
  max-width: 68rem;
  margin: 0 auto;
  padding: 0 1rem 3rem;
}

.moment {
  grid-column: 1 / -1;
  display: flex;
  flex-direction: column;
  justify-content: end;
  color: var(--muted-foreground);
  font-size: 0.75rem;
  font-variant-numeric: tabular-nums;
}

/* The time sits on a line that's level with the tops of the cards below it. */
time { display: flex; align-items: center; gap: 0.5rem; height: 0; }
time::after { content: ""; flex: 1; border-top: 1px dotted var(--border); }

.moment h2 {
  z-index: 1;
  align-self: start;
  margin: 0.75rem 0 auto;
  padding-right: 0.5rem;
  border-radius: 0.25rem;
  background: var(--background);
  color: var(--foreground);
  font: 700 1.15rem var(--font-heading);
  scroll-margin: 1rem;
}

.crossing { grid-column: 2; display: flex; flex-direction: column; }
.piece { position: relative; flex: 1 0 auto; }
.empty { margin: 2rem; }

@media screen and (max-width: 38rem) {
  .timeline { grid-template-columns: 2.25rem minmax(0, 1fr); padding-inline: 0.5rem 0.25rem; }
}
