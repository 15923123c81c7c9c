.house { --wall: #ddd5c6; --trim: #9b917f; --glass: var(--dark-glass); }
.house:not([data-home="empty"]) { --glass: var(--lit-glass); }
.house[data-home="bear"] { --wall: var(--bear); --trim: #6e4327; }
.house[data-home="person"] { --wall: var(--person); --trim: #8d5a34; }
.house[data-home="cat"] { --wall: var(--cat); --trim: #2c6a6c; }
.house[data-home="beetle"] { --wall: var(--beetle); --trim: #4a7a2e; }

.wall { fill: color-mix(in srgb, var(--wall), var(--night) var(--darkness)); }
.wall, .window, .pattern, .bars {
  stroke: color-mix(in srgb, var(--trim), var(--night) var(--darkness));
  stroke-width: 3;
}
.pattern { fill: none; stroke-width: 2; stroke-opacity: 0.45; }
.window { fill: var(--glass); }
.sill { fill: color-mix(in srgb, var(--trim), var(--night) var(--darkness)); }

.house { outline: none; }
.house:focus-visible .wall { stroke: #17344a; stroke-width: 4; vector-effect: non-scaling-stroke; }

.sunny:not([data-home="empty"]) > .window { fill: #ffdf6b; }
.leaves, .petals, .hearts { stroke-linecap: round; }
.leaves { stroke: #3f7d34; stroke-width: 11; }
.petals { stroke: #ffd23e; stroke-width: 15; }
.hearts { stroke: #a8501e; stroke-width: 6; }

.ropes, .sling { stroke: #6e4327; stroke-width: 2; stroke-linejoin: round; }
.sling { fill: var(--hammock); }
.stripe { fill: none; stroke: #fbeed6; stroke-width: 2.5; stroke-linecap: round; }

.roof { fill: color-mix(in srgb, var(--roof), var(--night) var(--darkness)); }
.tiles { fill: #5a140c26; }
.attic .window { stroke: #7d2e22; stroke-width: 2.2; }

.house { transition: opacity 0.3s; }
.planned { opacity: 0.62; }
.house:not(.planned) .tenant { transform-origin: 0 28px; animation: move-in 0.6s ease-out; }

@keyframes move-in {
  from { scale: 0.7 0; }
  60% { scale: 0.96 1.12; }
}
