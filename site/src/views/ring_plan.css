svg { display: block; width: 100%; border-radius: 50%; background: rgb(255 220 170 / 0.08) }

.feathers { fill: rgb(159 171 255 / 0.14); stroke: rgb(159 171 255 / 0.7); stroke-width: 0.8; stroke-dasharray: 3 3 }
.feathers.sitting { fill: rgb(122 134 230 / 0.55); stroke-dasharray: none }
.beak { fill: #f2c14e }

.hatched { fill: var(--good) }
.lost { fill: #7c726d }
.mark { fill: none; stroke: var(--earth); stroke-width: 3; stroke-linecap: round; stroke-linejoin: round }
