.site { cursor: pointer; outline: none; -webkit-tap-highlight-color: transparent; }
.site.blocked { cursor: not-allowed; }
.reach { fill: transparent; }

.ring { fill: transparent; stroke-width: 2.5; vector-effect: non-scaling-stroke; }
.aimed .ring { stroke: #fff; }
.site:focus-visible .ring { stroke: #17344a; }

.rafters, .stakes { fill: #ffffffa6; stroke: #b8452f; stroke-width: 2.5; stroke-dasharray: 7 5; }
.sign { stroke: #b8452f; stroke-width: 5; stroke-linecap: round; }
.first .rafters { fill: #ffe9a3; animation: beckon 1s infinite alternate; }
.blocked .rafters { display: none; }
.blocked .sign { stroke: #4d637399; stroke-width: 4; }
.blocked .stakes { fill: #ffffff73; stroke: #4d6373; }
.plot.blocked .sign { stroke: #33475a; }
.aimed .rafters, .aimed .stakes, .aimed .sign { opacity: 0; }

.gain {
  font: 700 20px var(--font-heading);
  text-anchor: middle;
  dominant-baseline: central;
  fill: #2f6a26;
  stroke: #fff;
  stroke-width: 4;
  stroke-linejoin: round;
  paint-order: stroke;
}

.gain, .clash { pointer-events: none; }
.clash path { stroke: #c21f2b; stroke-width: 2; vector-effect: non-scaling-stroke; }
.sketch { fill: #c21f2b1f; stroke-dasharray: 5 4; }
.struck { fill: #e0343f66; }

@keyframes beckon { to { opacity: 0.45; } }
