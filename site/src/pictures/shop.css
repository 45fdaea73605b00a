.rivets { fill: none; stroke: #9a9482; stroke-width: 5; stroke-dasharray: 0 47.9; stroke-linecap: round; }
.stars { stroke: #fff; stroke-width: 2.2; stroke-linecap: round; }
.glint, .cloud { fill: none; stroke: #fff; stroke-width: 6; stroke-linecap: round; opacity: 0.75; }
.glint { opacity: 0.18; }
.leather { fill: #c4453a; stroke: #96302b; stroke-width: 3; }
.suit { fill: var(--suit); }
.limbs, .hands, .socks { fill: none; stroke-width: 38; stroke-linecap: round; }
.limbs { stroke: color-mix(in srgb, var(--suit) 78%, #22304c); }
.hands { stroke: var(--skin); }
.socks { stroke: #f6eedd; }
.neck { fill: color-mix(in srgb, var(--skin) 85%, #70301c); }
.pinstripes { fill: none; stroke: #b9c8de; stroke-width: 3; stroke-linecap: round; }

.cape { transform-origin: 0 84px; animation: billow 4s ease-in-out infinite alternate; }
.turning { animation: turn 240s linear infinite; }
.stripes { animation: climb 3s linear infinite; }
.adrift { animation: drift 6s ease-in-out infinite alternate; }

@keyframes billow { to { transform: scale(1.04, 0.95) skewX(2deg); } }
@keyframes turn { to { transform: rotate(360deg); } }
@keyframes climb { to { transform: translateY(-56px); } }

@keyframes drift {
  from { transform: translateY(-14px) rotate(-4deg); }
  to { transform: translateY(14px) rotate(4deg); }
}
