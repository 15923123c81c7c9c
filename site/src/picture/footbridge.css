/* At night a bridge is lit, and turns from its own colors to the lamps'. */
.footbridge {
  --lit: calc(var(--darkness) * 2.7);
  --rope: #6e4327;
  --deck: #a8672f;
  --lamp: #ffdd7a;
  fill: none;
  animation: sprout 0.5s;
}
.crossing { --rope: var(--crossing); --deck: var(--crossing); --lamp: #a5f0ff; }

.rope { stroke: color-mix(in srgb, var(--rope), #fffbe8 var(--lit)); stroke-linecap: round; }
.deck { stroke: color-mix(in srgb, var(--deck), var(--lamp) var(--lit)); stroke-dasharray: 2.5 0.5; }
.glow { stroke: var(--lamp); stroke-opacity: calc(var(--darkness) * 1.4); }
.pennants { fill: color-mix(in srgb, #e0343f, #ffdd7a var(--lit)); }

@keyframes sprout { from { opacity: 0; } }
