.sheets { display: grid; gap: 1.25rem; max-width: 48rem; margin: 0 auto; padding: 1rem 1rem 3rem; }
.empty { margin: 2rem; }

.choices { display: flex; flex-wrap: wrap; gap: 0.375rem; }
.choices button { border-radius: 1rem; }
.choices [aria-pressed="true"] { background: var(--primary); color: var(--primary-foreground); }

.sheet {
  padding: 1.25rem 1.5rem;
  border: 1px solid var(--border);
  border-radius: 0.25rem;
  background: var(--card);
  box-shadow: 0 2px 8px rgb(0 0 0 / 0.06);
  font-size: 0.875rem;
  overflow-wrap: anywhere;
}

.sheet header {
  display: flex;
  align-items: end;
  justify-content: space-between;
  gap: 1rem;
  margin-bottom: 0.6rem;
  padding-bottom: 0.5rem;
  border-bottom: 2px solid var(--foreground);
}

.sheet h2 { margin: 0; font: 700 1.7rem / 1.1 var(--font-heading); }
.roles { font-weight: 600; }
.sheet p { margin: 0; }
.sheet header p { display: grid; text-align: end; }
.sheet header span { color: var(--muted-foreground); }
.sheet .absent { margin-bottom: 0.5rem; font-weight: 600; }

.care-box { margin-bottom: 0.5rem; padding: 0.4rem 0.6rem; border: 1.5px solid var(--primary); border-radius: 0.25rem; }
.care-box h3 { margin: 0; color: var(--primary); font: 700 1.02rem / 1.25 var(--font-heading); }
li .care { font-weight: 600; }

ol { margin: 0; padding: 0; list-style: none; }

li {
  display: grid;
  grid-template-columns: 5.6rem 1rem minmax(0, 1fr) 1.9rem;
  gap: 0.6rem;
  margin: 0;
  padding: 0.4rem 0.5rem;
  border-bottom: 1px solid var(--border);
  break-inside: avoid;
}

li > :global(svg) { margin-top: 0.2rem; color: var(--muted-foreground); }
time { font-variant-numeric: tabular-nums; }
.note { font-style: italic; }

.step-duty strong { font: 700 1.02rem / 1.25 var(--font-heading); }
.step-receive, .step-hand_over { background: var(--selected); }
.step-receive p, .step-hand_over p { font-size: 0.78rem; }
.step-rest, .step-travel p { color: var(--muted-foreground); }
.step-rest strong { font-weight: 400; }

.unsafe { background: var(--destructive-soft); }
.unsafe strong { color: var(--destructive); text-decoration: underline wavy 1px; text-underline-offset: 3px; }

.count { font-size: 1.1rem; line-height: 1.2; text-align: center; white-space: nowrap; }
.tick { justify-self: center; width: 1.15rem; height: 1.15rem; border: 1.5px solid; border-radius: 3px; background: var(--card); }

@media screen and (max-width: 30rem) {
  .sheet { padding: 1rem 0.6rem; }
  li { grid-template-columns: 2.9rem minmax(0, 1fr) 1.9rem; padding-inline: 0.3rem; }
  li > :global(svg) { display: none; }
  time { overflow-wrap: normal; }
}

@media print {
  .sheets { display: block; max-width: none; padding: 0; }
  .choices { display: none; }
  .sheet { padding: 0; border: 0; box-shadow: none; font-size: 0.8rem; }
  li { padding-block: 0.22rem; }
  .sheet + .sheet { break-before: page; }
}
