.controls { display: grid; gap: 0.35rem; }
p { min-height: 2lh; margin: 0; color: var(--muted-foreground); font-size: 0.875rem; line-height: 1.25; }
.remark { color: var(--primary-text); }
.buttons { display: flex; gap: 0.5rem; }
.buttons > :global(button) { min-height: 2.25rem; }
.minor > :global(button) { flex: auto; padding-inline: 0.25rem; }

/* This keeps its size, so Pause stays under the pointer while the plan's moves go by beside it. */
.run { flex: 0 0 9.75rem; }
.play { flex: 1; height: auto; min-width: 0; padding-block: 0; line-height: 1.1; white-space: normal; }

@media (pointer: coarse) { .buttons > :global(button) { min-height: 2.6rem; } }
@media (width < 360px) { .minor :global(svg) { display: none; } }
