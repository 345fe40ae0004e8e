.headline { font-size: 1.9rem }
.explanation { font-size: 1.05rem }
.verdict { display: inline-flex; align-items: center; gap: .3em; color: var(--side); font-weight: 600; vertical-align: middle }
.verdict :global(svg), .turned :global(svg) { width: 1em; height: 1em }
.turned {
  display: inline-flex; align-items: center; gap: .3em; vertical-align: middle;
  margin-inline-start: .25rem; padding: .1rem .6rem; border-radius: 2rem;
  background: var(--gold); color: #4a3100; font-size: .85rem; font-weight: 600; white-space: nowrap;
}

.comparison { display: grid; grid-template-columns: repeat(auto-fit, minmax(min(100%, 19rem), 1fr)); gap: 1rem }
.count { display: grid; gap: .6rem; padding: 1rem; border: 1px solid var(--border); border-radius: var(--radius) }
.full-count { border-color: var(--gold); background: color-mix(in srgb, var(--gold-wash) 55%, transparent) }
.caption { display: flex; flex-wrap: wrap; justify-content: space-between; gap: 0 1rem; margin: 0 }
.bar { display: grid; grid-template-columns: 2rem 1fr 2.2rem; align-items: center; gap: .5rem }
.bar strong { font-size: 1.25rem; text-align: end; font-variant-numeric: tabular-nums }
.track { display: flex; height: 1.6rem; overflow: hidden; border-radius: 5px; background: var(--muted); print-color-adjust: exact }
.ordinary { background: var(--side) }
.added, .swatch { background: repeating-linear-gradient(135deg, var(--gold) 0 6px, #e0a21c 6px 9px) }
.swatch { display: inline-block; width: .8em; height: .8em; margin-inline-end: .4em; border-radius: 2px }
