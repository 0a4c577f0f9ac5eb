figure { margin: 0 0 0.5rem; }
figcaption { margin: 0; color: var(--muted-foreground); font-size: 0.75rem; text-align: center; }
svg { display: block; width: 100%; overflow: visible; }
text { fill: var(--muted-foreground); font-size: 11px; text-anchor: middle; dominant-baseline: central; }
.level { text-anchor: end; }
.rule { stroke: var(--border); }
.baseline { stroke: #fff7e6; stroke-dasharray: 4 4; }
.move rect { fill: #fff7e610; }
.move text { font-size: 10px; }

.line { outline: none; transition: opacity 0.15s; }
.line text { fill: var(--larva); font-size: 13px; font-weight: 700; text-anchor: start; cursor: default; }
polyline { fill: none; stroke: var(--larva); stroke-width: 2; stroke-linejoin: round; stroke-linecap: round; }
circle { fill: var(--climate); stroke: var(--background); stroke-width: 1.5; }
svg:has(.line:is(:hover, :focus-visible)) .line:not(:hover, :focus-visible) { opacity: 0.2; }
.line:focus-visible text { text-decoration: underline; }
