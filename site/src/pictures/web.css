.hull { fill: none; stroke: #1b2642; stroke-width: 30; }
.tie-civil { stroke: #33416380; stroke-width: 1.5; }
.tie-friends { stroke: var(--good); stroke-width: 4; }
.tie-broken { stroke: var(--bad); stroke-width: 3; stroke-dasharray: 1 8; stroke-linecap: round; }
marker { fill: var(--brass); }
.rumor { fill: none; stroke: var(--brass); stroke-width: 3.5; stroke-dasharray: 12 6; animation: travel 1s linear infinite; }
.label { fill: var(--suit); font-size: 19px; font-weight: 600; }
.legend text { fill: var(--dim); font-size: 15px; }

@keyframes travel { to { stroke-dashoffset: -18; } }
