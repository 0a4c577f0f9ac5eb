h2 { outline: none; }
b { color: var(--primary-text); }
ol { margin-block: 0; }
