/* The cards shrink to make room for the advice, but never until their words don't fit. */
.hand {
  --card: minmax(min-content, 8.6rem);
  flex-shrink: 100;
  display: grid;
  grid: auto / repeat(3, var(--card)) auto auto;
  gap: 0.6rem;
  align-items: center;
  justify-content: center;
}

.roof-card, .seeds {
  display: grid;
  grid-template-columns: 1fr;
  justify-items: center;
  gap: 0;
  padding: 0.45rem 0.4rem 0.35rem;
  border: 2px solid var(--edge);
  border-radius: 12px;
  background: #fffdf7;
  transition: translate 0.15s, border-color 0.15s, box-shadow 0.15s;
  animation: deal 0.35s ease-out;
}
.roof-card:hover, .seeds:enabled:hover { border-color: #cdb283; }
.roof-card[aria-pressed="true"], .seeds:enabled[aria-pressed="true"] {
  border-color: var(--primary);
  translate: 0 -4px;
  box-shadow: 0 6px 14px #6e432733;
}

.roof-card svg { width: 100%; height: 3.6rem; }
rect, polygon { stroke: #8d5a34; stroke-linejoin: round; vector-effect: non-scaling-stroke; }
rect { fill: #f6e3bb; }
polygon { fill: var(--roof); }
@media (forced-colors: active) { rect, polygon { stroke: currentColor; } }
b { font-family: var(--font-heading); font-size: 1rem; white-space: nowrap; }

.slopes { display: flex; gap: 0.25rem; justify-content: space-around; width: 100%; font-size: 0.72rem; }
.slopes span { display: grid; line-height: 1.2; text-align: center; }
.tool { flex-direction: column; gap: 0.15rem; height: auto; padding: 0.6rem 0.75rem; }

/* With no seed in hand, this still has to say how the next is earned. */
.seeds { width: 5.6rem; padding-inline: 0.2rem; background: #eef6df; white-space: normal; }
.seeds:disabled { border-style: dashed; background: none; color: var(--muted-foreground); opacity: 1; }
.seeds > :global(svg) { width: 1.6rem; height: 1.6rem; }
.seeds:enabled > :global(svg) { color: #3f7d34; fill: var(--beetle); }
.seeds small { font-size: 0.72rem; line-height: 1.2; text-align: center; }

@keyframes deal { from { opacity: 0; translate: 0 1rem; } }

/* Flip stands over Grow, or the seeds would crowd out the words beside the hand. */
.full {
  --card: minmax(min-content, 5.4rem);
  grid: auto auto / repeat(var(--across, 6), var(--card)) auto auto;
  gap: 0.35rem;
}
.full .roof-card { grid-row: var(--rows, span 2); }
.full .tool { grid-area: 1 / -3; align-self: stretch; padding-block: 0.1rem; }
.full .tool + .tool { grid-row: 2; }
.full .seeds { grid-area: 1 / -2 / 3; width: 4.4rem; }

@media (width < 800px), (max-width: 900px) and (orientation: portrait), (max-height: 520px) {
  .hand { gap: 0.35rem; }
  .roof-card { padding: 0.2rem 0.1rem; }
  .roof-card svg { height: 2.3rem; }
  .tool { padding: 0.5rem; }
  .seeds { width: 4.6rem; padding: 0.2rem 0.1rem; }
  .seeds > :global(svg) { width: 1.2rem; height: 1.2rem; }
  b { font-size: 0.85rem; line-height: 1.2; }
}

@media (max-height: 520px) {
  .hand { --card: minmax(min-content, 5.4rem); }
}

@media (max-width: 590px) {
  .full { --across: 3; --rows: auto; --card: 1fr; }
}

/* Six cards abreast would crowd out the words beside them here, and there's no height for two rows
   of tall ones. So each has its picture beside its name. */
@media (width < 800px) and (orientation: landscape),
  (max-width: 1020px) and (height > 520px) and (orientation: landscape),
  (900px < width <= 1020px) and (orientation: portrait),
  (max-width: 590px) and (max-height: 660px) {
  .full { --across: 3; --rows: auto; gap: 0.3rem; }
  .full .roof-card { grid-template-columns: minmax(1.1rem, 1.6rem) auto; padding: 0.1rem 0.15rem; }
  .full .roof-card svg { height: 1.1rem; }
  .full .roof-card b { font-size: 0.85rem; line-height: 1.2; }
  .full .slopes { grid-column: span 2; }
  .full .tool { padding-inline: 0.2rem; font-size: 0.8rem; }
}

/* The narrowest phones have no room for the seeds in the cards' row. */
@media (max-width: 370px) {
  .hand { grid-template-columns: repeat(3, 1fr) auto; }
  .hand .tool { grid-column: 4; }
  .hand .seeds { grid-area: auto / 1 / auto / -1; display: flex; gap: 0.4rem; width: auto; }
}
