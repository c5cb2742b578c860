path { stroke-linejoin: round; }
.top, .rail { fill: url(#steel); }
.rail { stroke: #0005; }
.edge { fill: #6d777d; }
.slide { fill: #0003; }
.opening { fill: #1d2326; stroke-width: 5; }
.opening.hot { stroke: var(--hot); }
.opening.cold { stroke: var(--cold); }
.lip { fill: url(#steel); stroke: #e9edee; stroke-width: 3; }
.crease { fill: #ffffff26; stroke: #87919799; stroke-width: 2; }
.floor { fill: color-mix(in oklab, currentColor 12%, #aeb6bb); }
.wall { fill: url(#pan-wall); }
.inner-rim { fill: none; stroke: #0005; stroke-width: 6; }
.rim { fill: none; stroke: #e4e9eb; stroke-width: 10; }
.bar { fill: #39434a; stroke: #151a1d; stroke-width: 1; }
