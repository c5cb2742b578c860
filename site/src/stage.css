#stage {
  position: relative;
  color: var(--foreground);
  background: radial-gradient(ellipse 70% 90% at 50% 15%, #2c5049, #14241f);
}

.controls {
  display: flex;
  flex-wrap: wrap;
  align-items: center;
  gap: 0.5rem 1.25rem;
  padding: 0.5rem var(--gutter);
  background: #0004;
}

.player { display: flex; flex: 1 1 22rem; align-items: center; gap: 0.75rem; }
.player button { flex: none; width: 9.5rem; }

.player output {
  flex: none;
  width: 4.2rem;
  font-weight: 700;
  font-variant-numeric: tabular-nums;
  text-align: end;
  white-space: nowrap;
}

.player input { flex: 1; width: 0; }

.prompt {
  position: absolute;
  inset: auto 0 0;
  display: flex;
  flex-wrap: wrap;
  align-items: center;
  justify-content: center;
  gap: 0.25rem 0.75rem;
  min-height: 3rem;
  margin: 0;
  padding: 0.4rem var(--gutter);
  background: #1f6f5c;
  color: #fff;
}
