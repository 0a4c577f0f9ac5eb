.to-come { outline: none; font-size: 0.75rem; line-height: 1.15; }

p {
  display: grid;
  place-items: center;
  height: 100%;
  margin: 0;
  padding: 0.5rem;
  border: 1px dashed var(--border);
  border-radius: var(--radius);
  color: var(--muted-foreground);
  text-align: center;
}

ol { display: grid; gap: 2px; margin: 0; padding: 0; list-style: none; }

li {
  display: grid;
  grid-template-columns: 1fr auto auto auto;
  gap: 0 3px;
  align-items: center;
  margin: 0;
  padding: 2px 4px 2px 0.5rem;
  border-radius: 0.5rem;
  outline-offset: -2px;
  background: var(--card);
}

li:has(.blocked) { box-shadow: inset 3px 0 #ff8354; }
.wording { display: grid; grid-template-columns: 3.1rem 1fr; align-items: center; }
b { color: var(--primary-text); white-space: nowrap; }
.replaced .wording span { color: var(--muted-foreground); text-decoration: line-through; }
.blocked { grid-column: 1 / -1; padding-left: 3.1rem; color: #ff9f7a; font-size: inherit; }
button { height: 1.6rem; min-height: 0; padding: 0 0.35rem; border-radius: 0.4rem; font-size: 0.72rem; }

@media (pointer: coarse) { button { height: 2rem; } }
