.guide { max-width: 44rem; margin: 0 auto; padding: 1.25rem 1.25rem 3rem; font-size: 0.9rem; }
h2 { margin: 0 0 0.4rem; font: 700 1.5rem var(--font-heading); }
h3 { margin: 0 0 0.35rem; font: 700 1.05rem var(--font-heading); }
p { margin: 0.35rem 0 0; color: var(--muted-foreground); }
section { margin: 1.25rem 0; }
section > :global(:not(h3, p)) { border: 1px solid var(--border); border-radius: 0.4rem; background: var(--card); }
