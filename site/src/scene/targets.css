.target { fill: transparent; outline: none; touch-action: manipulation; -webkit-tap-highlight-color: transparent; }
.useful { cursor: pointer; }
.ring { stroke: transparent; stroke-width: 2.5; stroke-linecap: round; transition: stroke 0.15s; }

@media (hover: hover) { .useful:hover .ring { stroke: #fff8; } }
.target.open .ring { stroke: #fffc; stroke-dasharray: 5 8; }
.target:is(.aimed, [aria-pressed="true"], :focus-visible) .ring { stroke: #fff; stroke-dasharray: none; }
.target:focus-visible .ring { stroke-width: 5; }
