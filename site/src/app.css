.top-bar { display: flex; flex-wrap: wrap; align-items: center; gap: 0.25rem 0.5rem; padding: 0.5rem var(--gutter); }
h1 { display: flex; align-items: center; gap: 0.5rem; margin: 0 1.25rem 0 0; font-size: 1.25rem; color: var(--primary-text); }
.counters { min-width: 0; margin: 0; border: 0; box-shadow: none; }
main > :global([role=tabpanel]) { margin: 0; padding: 0; }

.stage {
  color: var(--foreground);
  background: radial-gradient(ellipse 70% 90% at 50% 15%, #2c5049, #14241f);
}
