.forecast {
  padding: 0.45rem 0.75rem 0.55rem;
  border: 1px solid var(--border);
  border-radius: var(--radius);
  background: var(--card);
  transition: border-color 0.2s, box-shadow 0.2s;
}

h3 { margin: 0; color: var(--muted-foreground); font: 400 0.8rem var(--font-sans); letter-spacing: 0; }
.verdict { margin: 0 0 0.15rem; font-weight: 650; }
.together { border-color: #a5e06b; box-shadow: 0 0 1.2rem #a5e06b30; }
.together .verdict { color: #a5e06b; }

ul { display: grid; gap: 2px; margin: 0; padding: 0; list-style: none; }
li { margin: 0; }
.lane { display: grid; grid-template-columns: 5rem repeat(12, minmax(0, 1fr)); gap: 2px; align-items: center; text-align: center; }
.sunshine { margin-bottom: 2px; color: var(--muted-foreground); font-size: 0.72rem; line-height: 1.1; }
.sunshine .who { grid-area: 1 / 1 / 3; }
.sunlit { grid-row: 2; border-radius: 1rem; background: #ffd45e30; color: #ffe39a; }
.sunlit-top { grid-row: 1; }
.ruler { margin-bottom: 2px; color: var(--muted-foreground); font-size: 0.72rem; }
.ruler button { height: 1.5rem; min-height: 0; border-radius: 0.5rem; background: var(--secondary); color: var(--foreground); text-align: center; }
.ruler button:enabled:hover { box-shadow: inset 0 0 0 1px var(--primary); }
.ruler button:disabled { background: none; opacity: 0.5; }
.ruler button.coming { background: var(--primary); color: var(--primary-foreground); font-weight: 700; }
.who { line-height: 1.2; display: flex; justify-content: space-between; align-items: baseline; padding-right: 0.35rem; }
.who b { color: var(--larva); }
.who small { font-size: 0.72rem; }

.step, .hatch { display: grid; place-items: center; height: 1.3rem; border-radius: 5px; font-size: 0.78rem; font-weight: 600; }
.step { background: color-mix(in oklab, var(--climate) 20%, transparent); color: var(--climate); }
.step.done { background: color-mix(in oklab, var(--climate) 80%, black); color: #1d1008; }
.hatch { border-radius: 50% / 58% 58% 42% 42%; background: #fff7e6; color: #1d1008; box-shadow: 0 0 0.5rem #fff7e670; }

@media (width >= 600px) and (height > 820px) { .step, .hatch { height: 1.65rem; } }
@media (width > 1200px) and (height > 1060px) { .step, .hatch { height: 2rem; font-size: 0.9rem; } }

.legend { display: flex; flex-wrap: wrap; justify-content: space-between; color: var(--muted-foreground); font-size: 0.75rem; }
.legend b { padding: 0.1rem 0.3rem; border-radius: 5px; background: var(--climate); color: #1d1008; }

/* High contrast takes away backgrounds. */
@media (forced-colors: active) {
  .sunlit { forced-color-adjust: none; background: CanvasText; color: Canvas; }
  .step.done { outline: 1px solid; outline-offset: -1px; }
}
