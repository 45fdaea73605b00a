.portrait { flex: none; width: var(--portrait, 2.5rem); border-radius: 50%; }
.backing { fill: var(--suit); }
.skin { fill: var(--skin); }
.shaded { fill: color-mix(in srgb, var(--skin) 88%, #70301c); }
.hair { fill: var(--hair); }
.cheek { fill: #e8604c; opacity: 0.18; }
.line { fill: none; stroke: #2b1d22; stroke-width: 3.5; stroke-linecap: round; stroke-linejoin: round; }
.nose { opacity: 0.35; }
.mouth-chatty { fill: #fffaf0; }
.glasses { fill: none; stroke: #c8862c; stroke-width: 3; }
.freckles { stroke: #c56a3a; stroke-width: 3.5; stroke-linecap: round; }
.scissors { fill: none; stroke: #c4453a; stroke-width: 12; stroke-linecap: round; }
.eyes { fill: #2b1d22; animation: blink 5.3s infinite; }

.lock {
  stroke: color-mix(in srgb, var(--hair) 72%, #8a7a88);
  stroke-width: 1.5;
  stroke-linejoin: round;
  animation: sway 3.2s ease-in-out infinite alternate;
}

@keyframes blink {
  0%, 96%, 100% { transform: none; }
  98% { transform: scaleY(0.1); }
}

@keyframes sway {
  from { transform: rotate(-3deg); }
  to { transform: rotate(3deg); }
}
