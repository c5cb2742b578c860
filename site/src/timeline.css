#timeline { grid-column: 1 / -1; }

.chart {
  --names: min(11rem, 34%);
  position: relative;
  display: grid;
  grid-template-columns: var(--names) minmax(0, 1fr);
  align-items: center;
  row-gap: 0.25rem;
}

.name {
  padding-inline-end: 0.5rem;
  overflow: hidden;
  text-overflow: ellipsis;
  white-space: nowrap;
}

.name.selected { font-weight: 700; }
.crowd { display: flex; align-items: end; height: 2.5rem; }

.crowd i {
  flex: 1;
  border-top: 2px solid var(--primary);
  background: color-mix(in srgb, var(--primary) 16%, transparent);
}

.track { position: relative; height: 1.1rem; }

.load {
  position: absolute;
  inset-block: 0;
  border-inline-end: 3px solid transparent;
  border-radius: 4px 7px 7px 4px / 4px;
  background: linear-gradient(to right, currentColor, color-mix(in srgb, currentColor 25%, transparent)) padding-box;
  box-shadow: inset 0 0 0 1px #8885;
}

.load.timed_out {
  background: repeating-linear-gradient(-45deg, var(--late) 0 9px, #4a3800 9px 13px) padding-box;
}

.hours {
  grid-column: 2;
  display: grid;
  grid-template-columns: 1fr 2fr 2fr 2fr 1fr;
  font-size: 0.78rem;
  text-align: center;
  white-space: nowrap;
}

.hours :first-child { text-align: start; }
.hours :last-child { text-align: end; }
.cursor { position: absolute; inset: 0 0 1.2rem var(--names); pointer-events: none; }

.cursor i {
  position: absolute;
  inset-block: 0;
  width: 2px;
  translate: -1px;
  background: var(--foreground);
}

@media (width < 40rem) {
  .hours { grid-template-columns: 1fr 1fr 1fr; }
  .hours :nth-child(even) { display: none; }
}
