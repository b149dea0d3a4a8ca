.checks {
  height: 100%;
  padding: 0.75rem 1rem;
  overflow: auto;
  background: var(--sidebar);
  font-size: 0.875rem;
}

h2 { display: flex; align-items: center; gap: 0.5rem; margin: 0 0 0.375rem; font: 650 0.95rem var(--font-sans); }
h2.troubled { color: var(--destructive); }
h2.clear { color: var(--success); }
p { margin: 0; color: var(--muted-foreground); }
ul { margin: 0; padding: 0; list-style: none; outline: none; }
li { display: flex; align-items: center; gap: 0.75rem; margin: 0; border-top: 1px solid var(--border); }

.plain {
  display: grid;
  grid-template-columns: auto 1fr;
  align-items: baseline;
  gap: 0 0.75rem;
  flex: 1;
  min-width: 0;
  padding: 0.45rem 0;
  text-align: start;
}

.plain:hover strong { text-decoration: underline; }
.plain small { color: var(--muted-foreground); text-align: end; }
.plain span { grid-column: 1 / -1; overflow-wrap: anywhere; }
