.sky-dawn { --zenith: #6f93c9; --horizon: #ffd0a1; }
.sky-morning { --zenith: #68aade; --horizon: #fde9c4; }
.sky-noon { --zenith: #4ea3e6; --horizon: #d4f0f7; }
.sky-evening { --zenith: #6a8fcb; --horizon: #ffcd85; }
.sky-dusk { --zenith: #4b4a8c; --horizon: #f78f62; }

stop { transition: stop-color 0.8s; }
.zenith { stop-color: var(--zenith); }
.horizon { stop-color: var(--horizon); }
.cloud { fill: #fff; opacity: 0.5; }
.hills { fill: #5f8f66; opacity: 0.45; }

.hour { transition: opacity 0.5s; font-size: 15px; }
.hour circle { fill: #ffffff70; }
.hour text { fill: #22344f; }
.hour.past { opacity: 0.3; }

.sun { transition: translate 0.7s ease-in-out; }
.sun text { fill: #7a4300; font-size: 25px; }
.halo { fill: #fff3b0; opacity: 0.35; }
.disc { fill: #ffd84d; stroke: #fff2b3; stroke-width: 3; }
.rays { fill: none; stroke: #ffe27a; stroke-width: 10; stroke-dasharray: 0.5 1.5; }

.sunbeam {
  stroke: #fff0a0;
  stroke-width: 46;
  stroke-linecap: round;
  opacity: 0.55;
  animation: shine 0.5s 0.45s backwards;
}

@keyframes shine { from { opacity: 0; } }
