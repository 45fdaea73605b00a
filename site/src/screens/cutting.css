.busy { cursor: none; touch-action: none; }
.hint-plate { fill: var(--deck); }
.hint { fill: var(--cream); font-size: 17px; text-anchor: middle; }
.clipping circle { fill: #fff8e0; opacity: 0.3; }
.clipping path { fill: none; stroke: var(--hair); stroke-width: 4.5; stroke-linecap: round; }
.is-marit .clipping circle { fill: var(--deck); opacity: 0.45; }
.hand circle { fill: #ffffff22; stroke: #fff; stroke-width: 2; stroke-dasharray: 3 6; }
.hand path { fill: none; stroke: #fff; stroke-width: 4; stroke-linecap: round; filter: drop-shadow(0 0 1.5px #10172a); }

.talk li { padding-left: 0.8rem; border-left: 3px solid var(--seam); animation: appear 0.5s; }
.talk .tone-aside { border-color: transparent; color: var(--dim); font-style: italic; }
.talk .tone-chat { color: var(--dim); }
.talk .tone-secret { border-color: var(--brass); color: #ffdfa8; }

/* Where the panel has no room to grow, the talk scrolls. A reversed column keeps its end in view. */
@media (orientation: landscape) {
  .so-far { display: flex; flex-direction: column-reverse; overflow: hidden auto; }
}

/* A cramped screen, as in app.css. */
@media (orientation: landscape) and (max-width: 56rem), (orientation: landscape) and (max-height: 36rem) {
  .talk { font-size: 1rem; line-height: 1.2; }
}
