figure { margin: 0 0 0.5rem; }
figcaption { margin: 0; color: var(--muted-foreground); font-size: 0.75rem; text-align: center; }
svg { display: block; width: 100%; overflow: visible; }
text { fill: var(--muted-foreground); font-size: 11px; text-anchor: middle; dominant-baseline: central; }
.level { text-anchor: end; }
.rule { stroke: var(--border); }
.baseline { stroke: #fff7e6; stroke-dasharray: 4 4; }
.move rect { fill: #fff7e610; }
.move text { font-size: 10px; }

.line { outline: none; transition: opacity 0.15s; }
.line text { fill: var(--larva); font-size: 13px; font-weight: 700; text-anchor: start; cursor: default; }
polyline { fill: none; stroke: var(--larva); stroke-width: 2; stroke-linejoin: round; stroke-linecap: round; }
.dot { fill: var(--larva); stroke: var(--background); stroke-width: 1.2; stroke-linejoin: round; }
.hatching { scale: 1.5; stroke-width: 0.8; }
svg:has(.line:is(:hover, :focus-visible)) .line:not(:hover, :focus-visible) { opacity: 0.2; }
.line:focus-visible text { text-decoration: underline; }

.key { display: flex; flex-wrap: wrap; justify-content: space-between; margin: 0; padding: 0; list-style: none; color: var(--muted-foreground); font-size: 0.75rem; }
.key li { margin: 0; }
.key svg { display: inline; width: 1em; margin-right: 0.2em; vertical-align: -0.15em; fill: var(--foreground); }
.key b { color: var(--foreground); }

/* High contrast leaves a drawing's colors alone, so the chart has to keep the dark behind it too. */
@media (forced-colors: active) {
  figure > svg { forced-color-adjust: none; background: var(--background); outline: 3px solid var(--background); }
  .key svg { fill: CanvasText; }
}
