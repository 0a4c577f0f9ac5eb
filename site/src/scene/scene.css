.scene {
  --label-scale: 1;
  display: block;
  width: 100%;
  height: 100%;
  font-weight: 700;
  text-anchor: middle;
  user-select: none;
}

.scene :global(:is(text, tspan)) { dominant-baseline: central; }
.dragging, .dragging :global(.target) { cursor: grabbing; }
.spring { fill: #cfeaff; font-size: calc(16px * var(--label-scale)); font-weight: 500; }

.nurse { --larva: #d9703c; }
.preview { opacity: 0.65; }

.tag { translate: 0 42px; scale: var(--label-scale); font-size: 15px; }
.tag rect { fill: #1d1008; stroke: var(--larva); stroke-width: 2; }
.tag text { fill: var(--larva); }
.size { fill: #fff3e0; }
.gain { fill: var(--climate); }

/* The picture shrinks on a phone, so its labels grow to stay readable. */
@media (width < 600px) { .scene { --label-scale: 1.35; } }
