#sheet { grid-column: 1 / -1; gap: 1rem; --background: var(--card); }
h3 { margin: 0; font-size: 0.95rem; }

.warnings {
  margin: 0;
  padding: 0.5rem 0.75rem;
  border: 2px solid var(--allergen);
  border-radius: 0.4rem;
  list-style: none;
}

.warnings li { margin: 0; }
.lists { display: grid; grid-template-columns: minmax(0, 2fr) minmax(0, 3fr); gap: 0.4rem 1.5rem; }

.lists section {
  display: grid;
  grid-row: span 3;
  grid-template: subgrid / minmax(0, 1fr);
  align-items: start;
}

.lists #cooking {
  grid-area: auto / 1 / auto / -1;
  grid-template: none / minmax(0, 1fr);
  gap: 0.75rem;
  margin-top: 1rem;
}

#dishes { max-width: 36rem; }
#batches { max-width: 60rem; }
#batches :global(td) { vertical-align: top; }
.lists :global(:is(td, th)) { height: auto; padding-block: 0.25rem; }

.lists :global(tr:has(.discard)) {
  --row-background: color-mix(in srgb, var(--late) 28%, var(--card));
}

@media screen and (width < 72rem) {
  .lists { grid-template-columns: minmax(0, 1fr); }
  .lists :global(:is(td, th)) { padding-inline: 0.35rem; font-size: 0.78rem; }
  h3 { margin-top: 0.5rem; }
}

/* A runner has to see all of a refill on a phone, so its cells wrap. */
@media screen and (width < 40rem) {
  #refills :global(:is(td, th)) { width: auto; min-width: 0; padding-inline: 0.25rem; }
  #refills :global(:is(td + td, th button)) { height: auto; white-space: normal; }
  #refills :global(th button) { text-align: inherit; }
  #refills :global(td:nth-child(2)) { width: 30%; min-width: 4rem; overflow-wrap: anywhere; }
}

@media print {
  #sheet { display: block; padding: 0; border: 0; background: none; font-size: 0.8rem; }
  #sheet > * + *, .lists section + section { margin-top: 0.8rem; }
  .lists, .lists section { display: block; }
  .lists :global(:is(td, th)) { padding-block: 0.1rem; font-size: 0.8rem; }
  .lists :global(th svg) { display: none; }

  /* Paper can't scroll, so neither a table's overhang nor a long word may widen it. */
  .lists section :global(:has(table)) { margin-inline: 0; padding-inline: 0; }
  .lists :global(td.wrap) { min-width: 12rem; overflow-wrap: anywhere; }

  /* The runner and the cook each take a page, and the first stays with whoever sets up. */
  #refills, #cooking { break-before: page; }
  #batches { margin-top: 0.8rem; }
  #batches :global(td.wrap) { min-width: 8rem; }
  h3, h3 + p { break-after: avoid; }
}
