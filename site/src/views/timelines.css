figure { margin: 0.75rem 0 0.25rem; color: var(--faded); font-size: 0.85rem }
figcaption { margin-top: 0.35rem; font-size: 0.92rem; font-style: italic; text-align: center }

.lanes { display: block; width: 100%; height: 1.1rem; border: 1px solid var(--rule); background: #fcf7e9 }

/* The hairline keeps a short run in sight on a long timeline. */
.bars { fill: currentColor; stroke: currentColor; stroke-width: 0.6; vector-effect: non-scaling-stroke }
.bars-a { color: var(--blue-wash) }
.bars-b { color: var(--ochre-wash) }
.bars-both { color: var(--red) }

.overview .lanes { height: 2.6rem }
.ends { display: flex; justify-content: space-between }
.brace { height: 0.4rem; margin: 0.2rem 0 0 auto; border: 1px solid var(--ink); border-top: 0 }

.strips { display: grid; grid-template-columns: auto minmax(0, 1fr); gap: 2px 0.6rem }
.strips figcaption { grid-column: 1 / -1 }

.strip {
  display: grid;
  grid-column: 1 / -1;
  grid-template-columns: subgrid;
  align-items: center;
  line-height: 1;
  text-align: right;
}

.stacked { margin-top: 0.3rem; padding-top: 0.4rem; border-top: 1px solid var(--ink); color: var(--ink) }
.stacked .lanes { height: 1.8rem }

/* Shapes tell the fates apart: a skipped run is hollow, and a held one trails a line. */
.real-runs .lanes { height: 3.2rem }
.skipped .bars { fill: none; stroke: var(--ink); stroke-width: 1; stroke-dasharray: 3 2 }
.waits { fill: none; stroke: var(--ink); stroke-width: 1.5; vector-effect: non-scaling-stroke }
.marks { position: relative; height: 1.1rem; color: var(--ink); font-size: 1.1rem; line-height: 1 }
.marks span { position: absolute; translate: -50% }
.real-runs b { color: var(--ink); font-style: normal }
