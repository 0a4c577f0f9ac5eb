.game {
  display: grid;
  grid-template: "stage masthead" auto "stage panel" minmax(0, 1fr) / minmax(0, 1fr) clamp(25rem, 35vw, 36rem);
  height: 100dvh;
}

.stage { grid-area: stage; min-height: 0; }
.masthead { grid-area: masthead; display: flex; align-items: center; padding: 0.75rem 0.75rem 0.5rem 1.25rem; }
.title { margin-right: auto; }
.title p { margin: 0; color: var(--muted-foreground); font-size: 0.85rem; }
h1 { margin: 0; color: var(--primary-text); font-size: 1.7rem; white-space: nowrap; }

.panel {
  grid-area: panel;
  display: flex;
  flex-direction: column;
  gap: 0.9rem;
  padding: 0.25rem 1.25rem 1rem;
  overflow-y: auto;
}

@media (width < 760px), (orientation: portrait) {
  .game { grid-template: "masthead" "stage" "panel" / minmax(0, 1fr); height: auto; }
  .masthead { padding: 0.4rem 0.4rem 0.4rem 0.9rem; }
  h1 { font-size: 1.3rem; }
  .stage :global(.scene) { max-height: 62dvh; }
  .panel { gap: 0.6rem; padding: 0.6rem 0.6rem 1.5rem; }

  /* The forecast has to be in sight along with the picture, so the links and the lesson go last. */
  .panel > :global(:is(nav, header)) { order: 1; }
}
