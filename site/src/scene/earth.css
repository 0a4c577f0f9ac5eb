.grass { fill: #5c9440; stroke: #3f7030; }
.crust { fill: none; stroke: #c4935a; stroke-width: 9; }
.stratum { fill: none; stroke: #2a160a; stroke-width: 46; opacity: 0.1; }
.grit { stroke: #f3d3a2; stroke-width: 3; stroke-linecap: round; opacity: 0.16; }
.pebbles { stroke: #2a160a; stroke-width: 11; stroke-linecap: round; opacity: 0.18; }
.water { fill: #24567c; stroke: #6db3dd; stroke-width: 4; }
