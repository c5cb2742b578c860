@import "stet/look";

@palette { color: #1f6f5c; gray: warm }

:root {
  --gutter: clamp(0.75rem, 2vw, 1.75rem);
  --hot: #e8833a;
  --cold: #4aa8e0;
  --allergen: #d61f3c;
  --late: #f5b301;
  --advice: #7b5bd6;
}

.panel {
  display: flex;
  flex-direction: column;
  gap: 0.75rem;
  min-width: 0;
  padding: 0.85rem 1rem 1rem;
  border: 1px solid var(--border);
  border-radius: 0.75rem;
  background: var(--card);
  overflow-wrap: break-word;
}

.panel > header {
  display: flex;
  flex-wrap: wrap;
  align-items: center;
  gap: 0.25rem 0.5rem;
  min-height: 2rem;
}

.panel h2 { min-width: 0; margin: 0 auto 0 0; font-size: 1.05rem; }
.panel p { margin: 0; }

.fields {
  display: grid;
  grid-template-columns: repeat(2, minmax(0, 1fr));
  align-items: end;
  gap: 0.75rem;
}

/* This keeps more labels to one line, and so Save in view. */
@media (width < 40rem) {
  .fields { column-gap: 0.4rem; }
}

.ticks {
  display: grid;
  grid-template-columns: repeat(auto-fill, minmax(7rem, 1fr));
  gap: 0.3rem 0.5rem;
}

/* The flags are on the right. */
.toasts { --toasts-inset: auto auto 1rem 1rem; }
