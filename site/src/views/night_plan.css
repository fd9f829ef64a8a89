.waiting { fill: var(--earth); stroke: var(--ink); stroke-width: 4 }
.waiting.covered { fill: var(--ink) }
