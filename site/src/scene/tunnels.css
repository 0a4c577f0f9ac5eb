.wall, .bore, .embers { fill: none; stroke-linecap: round; }
.wall { stroke: #c4935a55; stroke-width: 40; }
.bore { stroke: #26150c; stroke-width: 31; }

.embers { stroke: #ff9d45; stroke-dasharray: 0 18; opacity: 0.7; animation: seep 0.9s linear infinite; }
.backward .embers { animation-direction: reverse; }
.arrow { fill: #ffc078; stroke: #26150c; stroke-width: 2; stroke-linejoin: round; }
text { fill: #351500; font-size: 17px; }

.clod { fill: #cf9f62; stroke: #4a2c14; stroke-width: 3; stroke-linejoin: round; }
.shaded { fill: #b3804a; }
.lit { fill: #e8c088; }

@keyframes seep { to { stroke-dashoffset: -18; } }
