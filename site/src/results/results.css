.outcome {
  display: flex;
  justify-content: space-between;
  align-items: center;
  gap: 0.5rem;
  padding: 0.75rem 0.9rem;
  border: 1px solid var(--border);
  border-radius: var(--radius);
  outline: none;
  background: var(--card);
  font-size: 1.4rem;
  animation: arrive 0.5s cubic-bezier(0.3, 1.5, 0.6, 1);
}

h3 { margin: 0; color: inherit; font: 650 1.05rem var(--font-sans); }
.won { border-color: #a5e06b; color: #a5e06b; }

.next-steps { display: flex; gap: 0.5rem; }
.next-steps > :global(*) { flex: auto; min-height: 2.6rem; padding-inline: 0.25rem; }
.report { margin: 0; padding: 0.6rem 0 0; }
.stories { margin: 0; padding: 0; list-style: none; color: var(--muted-foreground); font-size: 0.85rem; }
.stories li { margin: 0 0 0.25rem; }

@media (width < 400px) { .next-steps :global(svg) { display: none; } }

@keyframes arrive { from { opacity: 0; scale: 0.9; } }
