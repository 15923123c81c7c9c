.gain {
  font: 700 20px var(--font-heading);
  text-anchor: middle;
  dominant-baseline: central;
  fill: #2f6a26;
  stroke: #fff;
  stroke-width: 4;
  stroke-linejoin: round;
  paint-order: stroke;
}

.gain, .clash { pointer-events: none; }
.clash path { stroke: #c21f2b; stroke-width: 2; vector-effect: non-scaling-stroke; }
.sketch { fill: #c21f2b1f; stroke-dasharray: 5 4; }
.struck { fill: #e0343f66; }
