ul {
  display: grid;
  gap: 0.75rem;
  max-height: 24rem;
  overflow-y: auto;
  margin: 0;
  padding: 2px;
  list-style: none;
}

li {
  display: grid;
  grid-template-columns: auto minmax(0, 1fr);
  align-items: start;
  gap: 0 0.6rem;
  margin: 0;
}

.remedy { grid-column: 2; justify-self: start; }
.about { display: grid; justify-content: start; gap: 0; white-space: normal; text-align: start; }
.about:hover b { text-decoration: underline; }
.all-clear { display: flex; gap: 0.6rem; color: var(--primary-text); }
.all-clear :global(svg) { flex: none; width: 1.6em; height: 1.6em; }

.flag-icon {
  display: inline-grid;
  place-items: center;
  width: 1.7em;
  height: 1.7em;
  border-radius: 50%;
  background: var(--advice);
  color: #fff;
  box-shadow: 0 0 0 1.5px #fff;
}

.flag-icon :global(svg) { width: 1.05em; height: 1.05em; }
.flag-icon.allergen { background: var(--allergen); }
.flag-icon.outstays { background: var(--late); color: #3a2a00; }
