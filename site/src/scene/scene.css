.scroller { overflow-x: auto; scrollbar-width: thin; }

/* The picture fits the window if it can, and scrolls before its labels get too small to read. */
#scene {
  position: relative;
  margin-inline: auto;
  width: clamp(21rem * var(--shape), 100%, min(52vh, 32rem) * var(--shape));
  aspect-ratio: var(--shape);
  container-type: size;
  user-select: none;
}

svg { display: block; width: 100%; height: 100%; }
.dimmed { fill: #14241fb0; }
.ring { fill: none; stroke: #2fe0ae; stroke-width: 9; stroke-linejoin: round; }
