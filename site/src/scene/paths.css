.spoon-path { --ink: #fff; }
.spoon-path.allergen { --ink: #ff3050; }
.spoon-path.diet { --ink: #a78bfa; }
.fan { fill: var(--ink); fill-rule: evenodd; fill-opacity: 0.3; }
.fan-edge { fill: none; stroke: var(--ink); stroke-width: 3; stroke-linejoin: round; }
.harmless .fan { fill-opacity: 0.16; }
.harmless .fan-edge { stroke-opacity: 0.6; }
.trace { stroke: #fff; stroke-width: 5; stroke-linecap: round; stroke-dasharray: 0 13; }
.shadow { fill: #0006; }
.china { fill: #faf8f3; }
.dip { fill: #f1ede4; stroke: #ddd7c9; stroke-width: 2; }
.handle { stroke: #7f8a91; stroke-width: 9; stroke-linecap: round; }
.bowl { fill: #cfd6da; stroke: #7f8a91; stroke-width: 2; }

@media (prefers-reduced-motion: no-preference) {
  .serving { animation: serve 2.6s ease-in-out infinite; }
}

@keyframes serve {
  0% { opacity: 0; }
  0%, 15% { translate: var(--from-x) var(--from-y); }
  15%, 88% { opacity: 1; }
  70%, 100% { translate: 0 0; }
  100% { opacity: 0; }
}
