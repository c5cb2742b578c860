figure { margin: 0.5rem 0; }

figcaption {
  break-before: avoid;
  margin-top: 0.6rem;
  padding-top: 0.2rem;
  border-top: 3px double;
  font-size: 0.8rem;
  text-align: center;
}

.wells {
  display: grid;
  grid-template-columns: repeat(auto-fit, minmax(7rem, 1fr));
  margin-inline: auto;
  gap: 0.5rem 0.9rem;
  padding-inline: 5px;
}

h4 {
  margin: 0 0 0.4rem;
  border-bottom: 3px solid var(--hot);
  font-size: 0.85rem;
  text-align: center;
}

h4.cold { border-bottom: 3px dotted var(--cold); }

.well { container-type: inline-size; break-inside: avoid; }

/* A well is drawn 12 by 17, but a row stretches if a pan's name and allergens need the room. */
.cells {
  display: grid;
  grid-template: repeat(6, minmax(calc(100cqw * 17 / 12 / 6), auto)) / repeat(6, minmax(0, 1fr));
  border: 1px solid;
}

.piece {
  display: grid;
  place-content: center;
  padding: 0.25rem 0.15rem;
  border: 1px solid;
  font-size: 0.78rem;
  line-height: 1.2;
  text-align: center;
  overflow-wrap: anywhere;
}

.piece:is(.half_long, .quarter, .sixth) { font-size: 0.68rem; }
.piece.ninth { font-size: 0.6rem; }

.cover {
  background: repeating-linear-gradient(45deg, #8884 0 1px, transparent 1px 7px);
  print-color-adjust: exact;
}

.short-bar { grid-column: 1 / -1; margin: -3px -5px 0; border-top: 6px solid; }
.long-bar { grid-area: 1 / 4 / -1; margin: -5px 0 -5px -3px; border-left: 6px solid; }
