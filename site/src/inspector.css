.steps { display: grid; gap: 0.7rem; margin: 0; padding-inline-start: 1.4rem; }
.steps ::marker { color: var(--primary-text); font-weight: 700; }
header select { flex: 1 1 9rem; width: 9rem; }
header button { padding-inline: 0.35rem; }

.sizes, .depths {
  display: grid;
  grid-auto-flow: column;
  grid-auto-columns: minmax(0, 1fr);
  gap: 0.3rem;
}

.choice {
  display: grid;
  justify-content: center;
  justify-items: center;
  gap: 0;
  padding: 0.35rem 0 0.25rem;
  border: 1px solid var(--border);
  border-radius: 0.5rem;
  font-size: 0.8rem;
}

.choice:hover { background: var(--muted); }

.choice[aria-pressed=true] {
  border-color: var(--primary);
  background: var(--primary);
  color: var(--primary-foreground);
}

.choice svg {
  width: 1.25rem;
  height: 1.9rem;
  margin-bottom: 0.15rem;
  border: 1px solid;
  border-radius: 3px;
  fill: currentColor;
  opacity: 0.75;
}

dl { display: grid; grid-template-columns: auto minmax(0, 1fr); gap: 0.2rem 1rem; margin: 0; }
dt { color: var(--muted-foreground); }
dt, dd { margin: 0; font-size: inherit; font-weight: 400; }
