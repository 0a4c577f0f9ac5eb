.diary { margin-bottom: 0.6rem; }
.diary :global(:is(th, td)) { height: auto; padding: 0.1rem 0.3rem; font-size: 0.8rem; }
b { padding: 0.15rem 0.25rem; border-radius: 1rem; color: var(--climate); }
.hatching { background: #fff7e6; color: #1d1008; }

@media (forced-colors: active) { .hatching { outline: 1px solid; } }
