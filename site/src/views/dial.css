.dial { width: 16rem }

text { fill: var(--earth); font-size: 13px; font-weight: 700; text-anchor: middle; dominant-baseline: central }
.track { fill: var(--earth); stroke: #5c4a44; stroke-width: 4 }
.growth { fill: none; stroke: var(--good); stroke-width: 4; rotate: -90deg }
.frail .shell { stroke: #f0301e; stroke-width: 4; animation: shiver 0.8s infinite alternate }
.snowflake { color: var(--frost) }
.snowflake circle { fill: var(--earth) }

@keyframes shiver { to { opacity: 0.6 } }
@media (prefers-reduced-motion) { .frail .shell { animation: none } }
