.dial { width: 16rem }
svg { display: block; width: 100%; border-radius: 50%; background: rgb(255 220 170 / 0.08) }

.feathers { fill: rgb(159 171 255 / 0.14); stroke: rgb(159 171 255 / 0.7); stroke-width: 0.8; stroke-dasharray: 3 3 }
.feathers.sitting { fill: rgb(122 134 230 / 0.55); stroke-dasharray: none }
.beak { fill: #f2c14e }

text { fill: var(--earth); font-size: 13px; font-weight: 700; text-anchor: middle; dominant-baseline: central }
.track { fill: var(--earth); stroke: #5c4a44; stroke-width: 4 }
.growth { fill: none; stroke: var(--good); stroke-width: 4; rotate: -90deg }
.waiting { fill: var(--earth); stroke: var(--ink); stroke-width: 4 }
.waiting.covered { fill: var(--ink) }
.hatched { fill: var(--good) }
.lost { fill: #7c726d }
.mark { fill: none; stroke: var(--earth); stroke-width: 3; stroke-linecap: round; stroke-linejoin: round }
.frail .shell { stroke: #f0301e; stroke-width: 4; animation: shiver 0.8s infinite alternate }
.snowflake { color: var(--frost) }
.snowflake circle { fill: var(--earth) }

@keyframes shiver { to { opacity: 0.6 } }
@media (prefers-reduced-motion) { .frail .shell { animation: none } }

.tally { display: flex; justify-content: space-between; gap: 0.4rem; margin: 0.5rem 0 0; padding: 0; list-style: none; font-size: 0.8rem; color: var(--faint) }
.tally li { margin: 0 }
.tally b { font-size: 1.15rem; color: var(--ink) }
