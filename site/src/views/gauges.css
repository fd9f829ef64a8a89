.almanac { width: 16rem; display: grid; gap: 0.55rem }
h2 { display: flex; align-items: center; gap: 0.5rem; margin: 0; font-size: 1.35rem }
h2 :global(svg) { color: var(--warm) }

.days { position: relative; display: flex; gap: 2px; height: 0.4rem }
.days span { flex: 1; border-radius: 1rem; background: linear-gradient(90deg, #f0b45a 50%, #4653a8 66%) }

dl { display: flex; justify-content: space-between; margin: 0 }
dt { font-size: 0.75rem; color: var(--faint) }
dd { margin: 0; font-size: 1.15rem; font-weight: 600 }
dl div:last-child { text-align: right }
.low dd { color: var(--alarm) }

.bar { position: relative; height: 0.5rem; border-radius: 1rem; background: rgb(255 255 255 / 0.16) }
.bar span { position: absolute; inset-block: 0; border-radius: inherit; background: var(--good) }
.bar.low span { background: var(--alarm) }
.bar.fast span { background: var(--warm) }
.tail span { left: 50%; background: #9fabff }
.tail.left span { left: auto; right: 50% }
i { position: absolute; inset-block: -3px; width: 3px; margin-left: -1.5px; border-radius: 2px; background: var(--ink) }

.hint { margin: 0; padding-block: 0.5rem; text-align: center; text-wrap: balance }
.hint.urgent { background: #a8271b; font-weight: 600 }

.footing { display: grid; grid-template-columns: 1fr 1fr; gap: 1.25rem; width: 22rem; padding-top: 0.45rem }
.footing p { margin: 0 0 0.3rem; font-size: 0.8rem; text-align: center; white-space: nowrap }

@media (max-width: 700px), (max-height: 520px), (max-width: 999px) and (max-height: 899px) {
  .almanac { width: var(--corner-width); gap: 0.4rem }
  h2 { font-size: 1rem }
  dt { font-size: 0.65rem }
  dd { font-size: 0.95rem }
  .hint { font-size: 0.8rem; line-height: 1rem; padding-block: 0.3rem }
  .footing { width: 18rem; gap: 0.75rem }
  .footing p { font-size: 0.7rem }
}

@media (max-height: 520px) and (min-width: 560px) {
  .hint { grid-area: hint; place-self: start center }
  .footing { grid-area: bottom; justify-self: center; width: 15.5rem; padding-block: 0.2rem 0.4rem }
}

/* A wide tablet has its pads beside the gauges. */
@media (min-height: 521px) and (min-width: 860px) { .footing { grid-area: 2 / 1 } }
