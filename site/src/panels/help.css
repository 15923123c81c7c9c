h2 { outline: none; }
.rules { display: grid; grid-template-columns: auto 1fr; gap: 0.6rem 1rem; margin: 1rem 0; }
dt { font: 700 1rem/1.35 var(--font-heading); color: var(--primary-text); }
dd { margin: 0; }
