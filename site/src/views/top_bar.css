.top-bar {
  display: flex;
  flex-wrap: wrap;
  align-items: center;
  gap: 0 0.25rem;
  min-height: 2.9rem;
  padding: 0 1rem;
  border-bottom: 1px solid var(--border);
}

h1 { display: flex; align-items: center; gap: 0.5rem; margin: 0 0.75rem 0 0; font: 700 1.25rem / 2.75rem var(--font-heading); }
h1 img { width: 1.5rem; height: 1.5rem; }

.views :global([role="tab"]) { height: 2.85rem; }
.views { align-self: end; margin: 0 1rem 0 auto; border: 0; box-shadow: none; }

@media (max-width: 52rem) {
  h1 { margin-right: auto; }
  .views { order: 1; width: 100%; margin: 0; }
}

@media (max-width: 38rem) {
  .top-bar { gap: 0; padding: 0 0.6rem; }
  .label { position: absolute; width: 1px; height: 1px; overflow: hidden; clip-path: inset(50%); }
}

@media print {
  .top-bar { display: none; }
}
