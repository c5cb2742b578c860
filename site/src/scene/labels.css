.slot {
  position: absolute;
  display: flex;
  align-items: center;
  justify-content: center;
  min-height: 0;
  padding: 0;
  font-size: max(0.68rem, 2.9cqh);
  cursor: pointer;
}

/* A button leans as its pan does, and its label stays upright. */
.slot { transform: skewX(var(--lean)); }
.slot > * { transform: skewX(calc(-1 * var(--lean))); }

.tag {
  display: grid;
  max-width: 94%;
  padding: 0.25em 0.55em;
  border-radius: 0.4em;
  background: #fffdf8f0;
  color: #24201a;
  line-height: 1.15;
  text-align: center;
  white-space: normal;
  box-shadow: 0 1px 4px #0007;
  transition: scale 0.12s;
}

.tag b {
  display: -webkit-box;
  -webkit-box-orient: vertical;
  -webkit-line-clamp: 2;
  overflow: hidden;
  overflow-wrap: anywhere;
}

.tag small { font-size: 0.82em; color: inherit; opacity: 0.8; }
.ninth .tag { max-width: 98%; padding-inline: 0.15em; font-size: 0.85em; }
.ninth .tag b { display: block; max-height: 2.3em; overflow-wrap: normal; text-overflow: ellipsis; }
:is(.sixth, .quarter, .half_long) .tag { padding-inline: 0.35em; font-size: 0.92em; }
.ninth .kind { display: none; }

.cover-tag {
  padding: 0.2em 0.4em;
  border-radius: 0.4em;
  color: #39434a;
  white-space: normal;
  text-align: center;
}

.slot:hover :is(.tag, .cover-tag) { scale: 1.06; }

.slot[aria-pressed=true] :is(.tag, .cover-tag) {
  background: #14241f;
  color: #fff;
  box-shadow: 0 0 0 2px #fff;
}

.marks { position: absolute; inset: 0 0.1em auto auto; display: flex; gap: 0.15em; }
.ninth .marks { inset: auto 0 0; justify-content: space-between; font-size: 0.75em; }

/* While something is being placed, these show where it can go. */
.slot.open :is(.tag, .cover-tag) { outline: 2px dashed #fff; outline-offset: 3px; }
.slot.closed { opacity: 0.35; cursor: not-allowed; }
