.wall, .bore, .embers, .crumbs { fill: none; stroke-linecap: round; }
.wall { stroke: #c4935a55; stroke-width: 40; }
.bore { stroke: #26150c; stroke-width: 31; }

.embers { stroke: #ff9d45; stroke-dasharray: 0 18; opacity: 0.7; animation: seep 0.9s linear infinite; }
.backward .embers { animation-direction: reverse; }
.arrow { fill: #ffc078; stroke: #26150c; stroke-width: 2; stroke-linejoin: round; }
text { fill: #351500; font-size: 17px; }

.clod { fill: #d9ae72; stroke: #5a3718; stroke-width: 4; stroke-linejoin: round; }
.crumbs { stroke: #8f6230; stroke-width: 4.5; }

@keyframes seep { to { stroke-dashoffset: -18; } }
