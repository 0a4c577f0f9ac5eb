path { stroke-linecap: round; stroke-linejoin: round; }
.growing { transition: scale 0.6s 0.3s; }
.grub { animation: wriggle 2.6s var(--phase, 0s) ease-in-out infinite; }
.segment, .husk { fill: #fff7e6; stroke: #cdb48c; stroke-width: 1.5; }
.scarf { fill: var(--larva); stroke: var(--larva); }
.eyes { stroke: #2a160a; stroke-width: 3.4; }
.cheeks { stroke: #ffb9a8; stroke-width: 5; }
.smile { fill: none; stroke: #2a160a; stroke-width: 1.4; }

.shell { fill: var(--larva); stroke: #2a160a; stroke-width: 1.5; }
.limbs { fill: none; stroke: var(--larva); stroke-width: 2.6; }
.newborn { scale: 0.88; translate: 0 6px; animation: hatch 0.6s cubic-bezier(0.3, 1.8, 0.6, 1), hop 0.8s 0.6s ease-in-out infinite; }

/* On a phone, the chamber's name is larger, and needs the room above. */
@media (width < 600px) {
  .growing { translate: 0 8px; transform: scale(0.85); }
  .newborn { scale: 0.7; translate: 0 13px; }
}

@keyframes wriggle { 50% { transform: rotate(-4deg) scale(1.04, 0.95); } }
@keyframes hatch { from { transform: scale(0.2) rotate(-40deg); } }
@keyframes hop { 50% { transform: translateY(-5px) rotate(-6deg); } }

.spark { fill: var(--larva); opacity: 0; animation: fly 1.4s var(--delay) ease-out 3; }

@keyframes fly {
  from, 60% { opacity: 1; }
  to { transform: translateY(-125px) rotate(180deg); }
}
