.tally { display: flex; justify-content: space-between; gap: 0.4rem; margin: 0.5rem 0 0; padding: 0; list-style: none; font-size: 0.8rem; color: var(--faint) }
.tally li { margin: 0 }
.tally b { font-size: 1.15rem; color: var(--ink) }
