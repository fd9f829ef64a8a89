/* On a wide screen the nest shows beside the record. game.stet leaves the same share for it. */
.ending {
  position: absolute;
  inset: 0;
  display: grid;
  align-content: safe center;
  grid-auto-rows: max-content;
  gap: 0.9rem;
  padding: 1.25rem clamp(1rem, 2.5vw, 4rem);
  overflow: auto;
  background: var(--earth);
  animation: arrive 0.5s;
  --border: #4d352d;
  --muted: transparent;
  --muted-foreground: var(--faint);
}

@media (min-width: 1200px) { .ending { left: 36% } }
@keyframes arrive { from { opacity: 0 } }

header, footer { display: flex; flex-wrap: wrap; align-items: center; justify-content: space-between; gap: 0.5rem }
h1 { margin: 0; font-size: 2.3rem; color: var(--warm); outline: none }
p { margin: 0; color: var(--faint) }
.count { min-width: 15rem }
.best { margin-right: auto }

.ending :global(td) { height: auto; padding-block: 0.3rem; white-space: nowrap }
.ending :global(:is(table, thead, tbody, tr, th, td)) { background: none }
.ending :global(div:has(> table)) { background: none }
.legend { font-size: 0.8rem }
.fate { color: var(--alarm) }
.fate.hatched { color: var(--good) }

svg { display: block; width: 9rem; height: 1.9rem; border-radius: 0.25rem; color: var(--alarm) }
svg.hatched { color: var(--good) }
polyline { fill: none; stroke: currentColor; stroke-width: 1.5; stroke-linejoin: round; vector-effect: non-scaling-stroke }
.growing { fill: rgb(255 200 97 / 0.16) }
.chilling { fill: rgb(110 170 255 / 0.2) }

.nights { display: grid; grid-template-columns: repeat(6, minmax(0, 6rem)); gap: 0.6rem }
figure { margin: 0 }
figcaption { margin-top: 0.25rem; font-size: 0.75rem; line-height: 1.25; text-align: center; text-wrap: balance; color: var(--faint) }
.blank { box-sizing: border-box; aspect-ratio: 1; border: 1px dashed var(--border); border-radius: 50% }

@media (max-width: 40rem) { .nights { grid-template-columns: repeat(3, minmax(0, 7rem)) } }

/* Here the table draws a card for each egg. Its name, fate and time take one line, and its figures
   and chart another. */
@media (max-width: 48rem) {
  .ending :global(tbody tr) { display: grid; grid-template-columns: 3.4rem 4.6rem 3.2rem minmax(0, 1fr); gap: 0.2rem 0.4rem; padding: 0.5rem 0 }
  .ending :global(tbody td) { all: unset; white-space: nowrap }
  .ending :global(tbody tr::before), .ending :global(tbody tr::after), .ending :global(tbody td::before) { all: unset }
  .ending :global(tbody td:nth-child(n + 4):nth-child(-n + 6)::before) { content: attr(data-label); display: block; font-size: 0.7rem; color: var(--faint) }
  .ending :global(tbody td:nth-child(2)) { grid-column: span 2 }
  .ending :global(tbody td:nth-child(3)) { text-align: end }
  svg { width: 100%; height: 2.3rem }
}
