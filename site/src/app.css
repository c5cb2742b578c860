.top-bar {
  display: flex;
  flex-wrap: wrap;
  align-items: center;
  gap: 0.25rem 0.5rem;
  padding: 0.5rem var(--gutter);
}

h1 {
  display: flex;
  align-items: center;
  gap: 0.5rem;
  margin: 0 1.25rem 0 0;
  font-size: 1.25rem;
  color: var(--primary-text);
}

.counters { min-width: 0; margin: 0; border: 0; box-shadow: none; }
.tools { display: flex; gap: 0.25rem; margin-inline-start: auto; }
.unsaved { position: sticky; top: 0; z-index: 5; }
main > :global([role=tabpanel]) { margin: 0; padding: 0; }

.desk {
  display: grid;
  grid-template-columns: repeat(3, minmax(0, 1fr));
  gap: 1rem;
  max-width: 104rem;
  margin-inline: auto;
  padding: 1rem var(--gutter) 3rem;
}

@media (width < 62rem) {
  .desk { grid-template-columns: minmax(0, 1fr); }
  .desk > :global(#inspector) { order: -1; }
}

@media (width < 48rem) {
  h1 { flex: 1 1 calc(100% - 16rem); margin: 0; }
  .counters { order: 1; flex: 1 1 70%; }
  .new-counter { order: 2; }
}

@media print {
  .unsaved, .alert button { display: none; }
  .top-bar, main :global(#stage), .desk > :global(:not(#sheet)) { display: none; }
  .desk { display: block; padding: 0; }
}
