.help { width: 42rem; max-width: calc(100vw - 1.5rem); }
h2 { outline: none; }
b { color: var(--primary-text); }
p, ol { margin-block: 0.8rem; }
li { margin-block: 0.35rem; }
