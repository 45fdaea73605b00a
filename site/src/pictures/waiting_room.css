.due { cursor: pointer; }
.due:hover { filter: drop-shadow(0 0 14px #fff6d8); }
