@import "stet/look";

@palette { color: #f0b860 }

:root {
  color-scheme: dark;
  --font-heading: "Iowan Old Style", "Palatino Linotype", Palatino, Georgia, "Liberation Serif", serif;
  --radius: 10px;

  --night: #10172a;
  --deck: #19233b;
  --raised: #23304e;
  --seam: #38476b;
  --cream: #f6eedd;
  --dim: #adb8d0;
  --brass: #f0b860;
  --good: #8fdcb0;
  --bad: #ff9484;

  --background: var(--night);
  --foreground: var(--cream);
  --card: var(--deck);
  --popover: var(--deck);
  --border: var(--seam);
  --muted-foreground: var(--dim);
}

/* Each person's colors, for their portrait and their name. */
.is-barber { --suit: #f6eedd; }
.is-marit { --skin: #f2cdb4; --hair: #d9dde6; --suit: #7fb0f0; }
.is-dov { --skin: #8d5a3c; --hair: #3b3438; --suit: #f5a04e; }
.is-yuna { --skin: #f0cfa6; --hair: #2e2b45; --suit: #74d6d0; }
.is-tavi { --skin: #bd8155; --hair: #4a2c20; --suit: #f3d566; }
.is-noor { --skin: #d3a070; --hair: #6b2f3a; --suit: #a3d177; }
.is-kit { --skin: #fad9c3; --hair: #e2703a; --suit: #cba4f2; }

.name { color: var(--suit); font-weight: 600; }
.good { color: var(--good); }
.bad { color: var(--bad); }

.eyebrow {
  color: var(--dim);
  font: 600 0.72rem var(--font-sans);
  letter-spacing: 0.12em;
  text-transform: uppercase;
}

.prose { font: 1.12rem/1.4 var(--font-heading); }

/* A column of things, with no bullets if it's a list. */
:where(.pile) {
  display: grid;
  gap: var(--pile-gap, 0.6rem);
  align-content: start;
  margin: 0;
  padding: 0;
  list-style: none;
}

h1, h2, h3, p { margin: 0; }
h2 { font: 1.6rem/1.2 var(--font-heading); }
h2:focus { outline: none; }

.scene { display: block; width: 100%; user-select: none; }

@keyframes appear { from { opacity: 0; translate: 0 0.3rem; } }

@media (prefers-reduced-motion: reduce) {
  *, ::before, ::after { animation: none !important; transition: none !important; }
}
