.glow, .cave { stroke: var(--climate); transition: fill 0.7s, stroke 0.7s; }
.glow { fill: none; stroke-width: 20; opacity: 0.18; }
.cave { fill: color-mix(in oklab, var(--climate) 36%, #1c0f08); stroke-width: 3.5; }

.name { fill: #fff3e0c0; font-size: 12px; font-weight: 500; translate: 0 -26px; }
.name.vacant { font-size: calc(16px * var(--label-scale)); translate: 0 3px; }

@media (width < 600px) { .name:not(.vacant) { fill: #fff3e0; font-size: 20px; translate: 0 -19px; } }

.thermometer > * { scale: var(--label-scale); }
.thermometer :is(rect, path) { fill: var(--climate); stroke: #26150c; stroke-width: 2.5; }
.thermometer text { fill: #1d1008; font-size: 17px; }
