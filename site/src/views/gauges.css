.almanac { width: 16rem; display: grid; gap: 0.55rem }
h2 { display: flex; align-items: center; gap: 0.5rem; margin: 0; font-size: 1.35rem }
h2 :global(svg) { color: var(--warm) }

.days { position: relative; display: flex; gap: 2px; height: 0.4rem }
.days span { flex: 1; border-radius: 1rem; background: linear-gradient(90deg, #f0b45a 50%, #4653a8 66%) }

dl { display: flex; justify-content: space-between; margin: 0 }
dt { font-size: 0.75rem; color: var(--faint) }
dd { margin: 0; font-size: 1.15rem; font-weight: 600 }
dl div:last-child { text-align: right }
.low dd { color: var(--alarm) }

.bar { position: relative; height: 0.5rem; border-radius: 1rem; background: rgb(255 255 255 / 0.16) }
.bar span { position: absolute; inset-block: 0; border-radius: inherit; background: var(--good) }
.bar.low span { background: var(--alarm) }
.bar.fast span { background: var(--warm) }
.tail span { left: 50%; background: #9fabff }
.tail.left span { left: auto; right: 50% }
i { position: absolute; inset-block: -3px; width: 3px; margin-left: -1.5px; border-radius: 2px; background: var(--ink) }

.hint { margin: 0; padding-block: 0.5rem; text-align: center; text-wrap: balance }
.hint.urgent { background: #a8271b; font-weight: 600 }

.footing { display: grid; grid-template-columns: 1fr 1fr; gap: 1.25rem; width: 22rem; padding-top: 0.45rem }
.footing p { margin: 0 0 0.3rem; font-size: 0.8rem; text-align: center; white-space: nowrap }
