.food { fill: none; stroke-linecap: round; }
.food.chunks { stroke-linecap: square; }
.base { fill: color-mix(in oklab, currentColor, #2a1405 26%); }
.shadow { stroke: #2a140540; transform: translateY(1.5px); }
.shade-0 { stroke: color-mix(in oklab, currentColor, #2a1405 12%); }
.shade-1 { stroke: currentColor; }
.shade-2 { stroke: color-mix(in oklab, currentColor, #fffbe8 14%); }
.grains .base { fill: color-mix(in oklab, currentColor, #2a1405 10%); }
.sauce .base { fill: currentColor; }
.sauce .shadow, .grains .shadow { stroke: #2a14051c; }
