@import "stet/look";

@palette { color: #f2b441; gray: warm }

/* The page is always dark on a screen, so the light colors are only for paper. */
:root {
  --background: light-dark(#fff, #1f140e);
  --card: light-dark(#fff, #2b1d14);
  --popover: light-dark(#fff, #2b1d14);
  --secondary: light-dark(#f5f0e8, #3a291c);
  --muted-foreground: light-dark(#5d4634, #c4b3a0);
  --border: light-dark(#ddd, #4a3525);
  --font-size: 0.9375rem;
  --radius: 0.7rem;
  --font-heading: "Iowan Old Style", "Palatino Linotype", Palatino, Georgia, serif;
}

/* The picture grows with the window, so the panel should too. */
@media (width > 1600px) and (height > 900px) { :root { font-size: 120%; } }

/* The picture, the forecast and the diary all use one color for each climate. */
.climate-cold { --climate: #7fb0f5; }
.climate-cool { --climate: #86d6bd; }
.climate-warm { --climate: #ffd45e; }
.climate-hot { --climate: #ff8354; }

@media (prefers-reduced-motion: reduce) {
  * { animation: none !important; transition: none !important; }
}
