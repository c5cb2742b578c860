h3 {
  margin: 0 0 -0.35rem;
  padding-inline-start: 0.45rem;
  border-inline-start: 3px solid var(--hot);
  font-size: 0.8rem;
  line-height: 1.1;
}

h3.cold { border-color: var(--cold); }
ul { display: flex; flex-wrap: wrap; gap: 0.3rem; margin: 0; padding: 0; list-style: none; }
li { min-width: 0; margin: 0; }

.dish {
  display: flex;
  align-items: center;
  gap: 0.35rem;
  padding: 0.2rem 0.6rem 0.2rem 0.35rem;
  border: 1px solid var(--border);
  border-radius: 1rem;
  background: var(--background);
  font-size: 0.82rem;
  white-space: normal;
  overflow-wrap: anywhere;
  cursor: grab;
  user-select: none;
}

.dish:hover { border-color: var(--primary); }
.dish[aria-pressed=true] { background: var(--primary); color: var(--primary-foreground); }

.swatch {
  flex: none;
  width: 0.9rem;
  height: 0.9rem;
  border-radius: 50%;
  box-shadow: inset 0 0 0 1px #8886;
}

.dragged {
  position: fixed;
  z-index: 10;
  translate: -50% -130%;
  box-shadow: 0 4px 14px #0007;
  pointer-events: none;
  white-space: nowrap;
}
