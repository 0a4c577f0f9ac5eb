.controls { display: grid; gap: 0.5rem; }
p { min-height: 2lh; margin: 0; color: var(--muted-foreground); }
.remark { color: var(--primary-text); }
.buttons { display: flex; gap: 0.5rem; }
button { flex: 1; min-height: 2.6rem; }
