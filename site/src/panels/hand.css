.hand { display: flex; gap: 0.6rem; align-items: center; justify-content: center; min-width: 0; }

.roof-card, .seeds {
  display: grid;
  grid-template-columns: minmax(0, 1fr);
  justify-items: center;
  gap: 0;
  flex: 0 1 auto;
  width: 8.6rem;
  min-width: 0;
  padding: 0.45rem 0.4rem 0.35rem;
  border: 2px solid var(--edge);
  border-radius: 12px;
  background: #fffdf7;
  transition: translate 0.15s, border-color 0.15s, box-shadow 0.15s;
  animation: deal 0.35s ease-out;
}
.roof-card:hover, .seeds:enabled:hover { border-color: #cdb283; }
.roof-card[aria-pressed="true"], .seeds:enabled[aria-pressed="true"] {
  border-color: var(--primary);
  translate: 0 -4px;
  box-shadow: 0 6px 14px #6e432733;
}

.roof-card svg { width: 100%; height: 3.6rem; }
rect, polygon { stroke: #8d5a34; stroke-linejoin: round; vector-effect: non-scaling-stroke; }
rect { fill: #f6e3bb; }
polygon { fill: var(--roof); }
b { font-family: var(--font-heading); font-size: 1rem; }

.slopes { display: flex; justify-content: space-around; width: 100%; font-size: 0.72rem; }
.slopes span { display: grid; line-height: 1.2; text-align: center; }
.full { gap: 0.35rem; }
.full .roof-card { width: 5.4rem; }
.tool { flex: none; flex-direction: column; gap: 0.15rem; height: auto; padding: 0.6rem 0.75rem; }

/* With no seed in hand, this still has to say how the next is earned. */
.seeds { flex: none; width: 5.6rem; padding-inline: 0.2rem; background: #eef6df; white-space: normal; }
.seeds:disabled { border-style: dashed; background: none; color: var(--muted-foreground); opacity: 1; }
.seeds > :global(svg) { width: 1.6rem; height: 1.6rem; }
.seeds:enabled > :global(svg) { color: #3f7d34; fill: var(--beetle); }
.seeds small { font-size: 0.72rem; line-height: 1.2; text-align: center; }
.full .seeds { width: 4.4rem; }

@keyframes deal { from { opacity: 0; translate: 0 1rem; } }

/* Flip stands over Grow, or the seeds would crowd out the words beside the hand. */
@media (min-width: 561px) {
  .full { display: grid; grid: auto-flow / repeat(6, minmax(0, 5.4rem)) auto auto; }
  .full .roof-card { grid-row: span 2; width: auto; }
  .full .tool { grid-column: 7; align-self: stretch; padding-block: 0.1rem; }
  .full .seeds { grid-area: 1 / 8 / 3; }
}

@media (max-width: 900px) and (orientation: portrait), (max-height: 520px) {
  .hand { gap: 0.35rem; }
  .roof-card { padding: 0.2rem 0.1rem; }
  .roof-card svg { height: 2.3rem; }
  .tool { padding: 0.5rem; }
  .seeds { width: 4.6rem; padding: 0.2rem 0.1rem; }
  .seeds > :global(svg) { width: 1.2rem; height: 1.2rem; }
  b { font-size: 0.85rem; line-height: 1.2; }
}

@media (max-width: 560px) {
  .full { display: grid; grid-template-columns: repeat(3, minmax(0, 1fr)) auto auto; }
  .full .roof-card { width: auto; }
  .full .tool { grid-area: 1 / 4; }
  .full .tool + .tool { grid-row: 2; }
  .full .seeds { grid-area: 1 / 5 / 3; }
}

/* The narrowest phones have no room for the seeds in the cards' row. */
@media (max-width: 370px) {
  .hand { display: grid; grid-template-columns: repeat(3, minmax(0, 1fr)) auto; }
  .hand .roof-card { width: auto; }
  .hand .seeds { grid-area: auto / 1 / auto / -1; display: flex; gap: 0.4rem; width: auto; }
}

@media (max-height: 520px) {
  .roof-card { width: 5.4rem; }
}
