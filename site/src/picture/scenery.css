.cloud, .far-hills, .near-hills, .fir, .grass, .bloom {
  fill: color-mix(in srgb, var(--color), var(--night) calc(var(--darkness) * 1.7));
}
.cloud { --color: #fff; fill-opacity: calc(70% - var(--darkness)); }
.far-hills { --color: #b9d6bd; }
.near-hills { --color: #9cc58f; }
.fir { --color: #5f9a6c; }
.grass { --color: #76ab5c; }
.bloom { --color: #fff4d6; }
.shadow { fill: #23401c33; }
.stalk { fill: none; stroke: #23401c77; stroke-linecap: round; }

.night-sky { opacity: calc(var(--darkness) * 2.8); fill: #fff3c9; }
.stars { stroke: #fff3c9; stroke-width: 1.6; stroke-linecap: round; }

.sun { fill: #ffe27a; stroke: #fff3b880; stroke-width: 40; }
.sun, .pool { opacity: calc(100% - var(--darkness) * 2.8); }
.disc { fill: #fff3b833; stroke: #fffbe6; stroke-width: 1.2; transition: fill 1s; }
.beam { fill: #fff8d6; fill-opacity: 0.3; }
.motes { fill: none; stroke: #fffbe6; stroke-width: 2.5; stroke-linecap: round; stroke-dasharray: 0 1; }
.reached .disc { fill: #ffd95e66; }
.reached .motes { stroke: #f7b91e; }
text { fill: #7d5208; font: italic 600 15px var(--font-heading); text-anchor: middle; }
