.sign { --glow: var(--hot); position: absolute; display: grid; place-content: center; }
.sign.cold { --glow: var(--cold); }

.plaque {
  display: flex;
  align-items: center;
  gap: 0.35em;
  min-height: 0;
  padding: 0.25em 0.7em;
  border: 1px solid color-mix(in srgb, var(--glow) 60%, transparent);
  border-radius: 1em;
  background: #14241f;
  box-shadow: 0 0.6em 3em 0.3em color-mix(in srgb, var(--glow) 35%, transparent);
  color: color-mix(in srgb, var(--glow) 55%, #fff);
  font-size: max(0.75rem, 2.9cqh);
  font-weight: 700;
}

.plaque:hover { border-color: #fff; }
