.choices { display: grid; gap: 0.6rem; }
.amends { --pile-gap: 0.4rem; padding: 0.8rem; border: 1px solid var(--seam); border-radius: 14px; background: var(--deck); }
header { --portrait: 2rem; display: flex; gap: 0.6rem; align-items: center; }
header h3 { font-size: 1rem; }
h4 { margin: 0; }
.prose { font-size: 1.05rem; line-height: 1.3; }
.source { font-size: 0.82rem; }
.refused { padding-block: 0.6rem 0.2rem; border-top: 1px solid var(--seam); }
