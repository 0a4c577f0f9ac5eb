@import "stet/look";

@palette { color: #f2b441; gray: warm }

:root {
  --background: #1f140e;
  --card: #2b1d14;
  --popover: #2b1d14;
  --border: #4a3525;
  --font-size: 15px;
  --radius: 0.7rem;
  --font-heading: "Iowan Old Style", "Palatino Linotype", Palatino, Georgia, serif;
}

/* The picture, the forecast and the chart all use one color for each climate. */
.climate-cold { --climate: #7fb0f5; }
.climate-cool { --climate: #86d6bd; }
.climate-warm { --climate: #ffd45e; }
.climate-hot { --climate: #ff8354; }

@media (prefers-reduced-motion: reduce) {
  * { animation: none !important; transition: none !important; }
}
