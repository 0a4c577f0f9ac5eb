header { display: grid; grid-template-columns: 1fr auto; gap: 0.5rem; align-items: baseline; }
h2 { margin: 0; outline: none; font: 700 1.2rem var(--font-heading); }
.lesson { margin: -0.3rem 0 0; color: var(--muted-foreground); font-size: 0.82rem; line-height: 1.25; }
.score { color: var(--primary-text); font-size: 0.85rem; }

nav { display: flex; gap: 3px; }

nav > * {
  display: grid;
  flex: 1;
  place-items: center;
  place-content: center;
  min-height: 2.25rem;
  border: 1px solid transparent;
  border-radius: 0.5rem;
  background: var(--card);
  color: var(--foreground);
  font-weight: 600;
  text-decoration: none;
}

@media (pointer: coarse) { nav > * { min-height: 2.7rem; } }

nav > :hover { border-color: var(--border); }
nav > :is([aria-current], .current) { border-color: var(--primary); color: var(--primary-text); }
a .stars { font-size: 0.55rem; }

.stars, .stars span { display: inline-flex; color: #5d4634; }
.stars :global(svg) { width: 1em; height: 1em; fill: currentColor; }
.stars .earned { color: #ffd45e; }

/* High contrast gives everything one color, so these have to differ in shape. */
@media (forced-colors: active) {
  .stars span:not(.earned) :global(svg) { fill: none; }
  nav > .current { border-width: 3px; }
}
