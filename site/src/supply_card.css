.supply { --gap: .75rem; background: var(--gold-wash); border-color: color-mix(in srgb, var(--gold) 55%, transparent) }
.supply .eyebrow { color: var(--gold-text) }
.figure { font-family: var(--font-heading); font-size: 1.25rem; line-height: 1 }
.figure strong { font-size: 2.75rem }
.coins { display: flex; flex-wrap: wrap; gap: .4rem; --token-size: 2.4rem }
.legend { display: flex; flex-wrap: wrap; gap: .25rem 1rem; padding: 0; list-style: none; font-size: .9rem; --token-size: .9rem }
.legend li { display: flex; align-items: center; gap: .4rem; margin: 0 }
.legend:not(:has(li)) { display: none }
