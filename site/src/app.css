.game {
  --panel-width: clamp(25rem, 37vw, 36rem);
  display: grid;
  grid-template: "stage masthead" auto "stage panel" minmax(0, 1fr) / minmax(0, 1fr) var(--panel-width);
  height: 100dvh;
}

.stage { grid-area: stage; min-height: 0; }
.masthead { grid-area: masthead; display: flex; align-items: center; padding: 0.4rem 0.75rem 0.2rem 1.25rem; }
.title { display: flex; flex-wrap: wrap; align-items: baseline; column-gap: 0.6rem; margin-right: auto; }
.title p { margin: 0; color: var(--muted-foreground); font-size: 0.72rem; }
h1 { margin: 0; color: var(--primary-text); font-size: 1.3rem; white-space: nowrap; }

.panel {
  grid-area: panel;
  display: flex;
  flex-direction: column;
  gap: 0.45rem;
  padding: 0.25rem 1.25rem 0.5rem;
  overflow-y: auto;
}

/* The list's height doesn't depend on its moves, so the buttons under it stay put as they're played. */
.panel > :global(.to-come) { flex: 1 1 0; min-height: 4rem; max-height: 16rem; overflow-y: auto; }

/* A toast lies over the foot of the picture, where it hides none of the panel. */
.game :global(.toasts) { --toasts-inset: auto calc(var(--panel-width) + 0.5rem) 0.25rem auto; }

@media (height > 1000px) { .panel { gap: 0.6rem; } }

/* This shows wherever the prompt may be out of sight, which is how remark.stet knows. */
:global(#cramped) { display: none; }
@media (height < 40em) { :global(#cramped) { display: contents; } }

@media (width < 760px), (orientation: portrait) {
  :global(#cramped) { display: contents; }
  .game { grid-template: "masthead" "stage" "panel" / minmax(0, 1fr); height: auto; }
  .masthead { padding: 0.25rem 0.4rem 0.25rem 0.9rem; }
  .stage :global(.scene) { max-height: 62dvh; }
  .panel { padding: 0.35rem 0.6rem 1.5rem; }
  .game :global(.toasts) { --toasts-inset: 0.25rem 0.5rem auto auto; }

  /* The title, the forecast and the play button have to be in sight along with the picture. */
  .panel > :global(.to-come) { order: 1; flex: none; min-height: 0; max-height: none; }
  .panel > :global(.legend) { order: 2; }
  .game .panel > :global(:is(nav, .lesson)) { order: 3; margin-top: 0.2rem; }
}
