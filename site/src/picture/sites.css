.site { cursor: pointer; outline: none; -webkit-tap-highlight-color: transparent; }
.site.blocked { cursor: not-allowed; }
.reach { fill: transparent; }

.ring { fill: transparent; stroke-width: 2.5; vector-effect: non-scaling-stroke; }
.aimed .ring { stroke: #fff; }
.site:focus-visible .ring { stroke: #17344a; }

.rafters, .stakes { fill: #ffffffa6; stroke: #b8452f; stroke-width: 2.5; stroke-dasharray: 7 5; }
.sign { stroke: #b8452f; stroke-width: 5; stroke-linecap: round; }
.first .rafters { fill: #ffe9a3; animation: beckon 1s infinite alternate; }
.blocked .rafters { display: none; }
.blocked .sign { stroke: #4d637399; stroke-width: 4; }
.blocked .stakes { fill: #ffffff73; stroke: #4d6373; }
.plot.blocked .sign { stroke: #33475a; }
.aimed .rafters, .aimed .stakes, .aimed .sign { opacity: 0; }

@keyframes beckon { to { opacity: 0.45; } }
