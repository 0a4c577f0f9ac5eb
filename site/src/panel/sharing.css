.address {
  padding: 0.5rem 0.75rem;
  border-radius: var(--radius);
  background: var(--secondary);
  color: var(--foreground);
  word-break: break-all;
  user-select: all;
}
