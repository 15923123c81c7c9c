.footbridge { fill: none; animation: sprout 0.5s; }
.rope { stroke: color-mix(in srgb, #6e4327, #ffe9b8 var(--darkness)); stroke-linecap: round; }
.deck { stroke: #a8672f; stroke-dasharray: 2.5 0.5; }

@keyframes sprout { from { opacity: 0; } }
