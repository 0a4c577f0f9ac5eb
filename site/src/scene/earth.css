.grass { fill: #5c9440; stroke: #3f7030; }
.crust { fill: none; stroke: #c4935a; stroke-width: 9; }
.stratum { fill: none; stroke: #2a160a; stroke-width: 46; opacity: 0.1; }
.grit { stroke: #f3d3a2; stroke-width: 3; stroke-linecap: round; opacity: 0.16; }
.pebbles { stroke: #2a160a; stroke-width: 11; stroke-linecap: round; opacity: 0.18; }
.water { fill: #24567c; stroke: #6db3dd; stroke-width: 4; }

/* A forager walks along `skyline`, from earth.stet. */
.forager {
  --larva: #3d2010;
  offset-path: path("M-1500 452 H-40 C50 452 80 325 166 252 C250 180 340 124 450 124 C560 124 650 180 734 252 C820 325 850 452 940 452 H2400");
  animation: forage 153s linear infinite;
}

@keyframes forage { to { offset-distance: 100%; } }
@media (prefers-reduced-motion: reduce) { .forager { display: none; } }
