.ballot h2 { display: flex; align-items: center; gap: .5rem }
.ballot fieldset { margin: 0; padding: 0; border: 0 }
.sealed :global(.vote) { padding: .5rem 1rem; font-size: 1.2rem }

.sides { display: flex; flex-wrap: wrap; gap: .75rem; width: 100% }
.side-tile {
  display: flex; flex: 1 1 7rem; align-items: center; justify-content: center; gap: .6rem; width: auto; padding: 1rem;
  border: 2px solid var(--border); border-radius: var(--radius); cursor: pointer;
  font: 700 1.5rem var(--font-heading);
}
.side-tile input { font-size: 1rem }
.side-tile input:checked { border-color: var(--side); background-color: var(--side) }
.side-tile:hover { border-color: var(--side) }
.side-tile:has(:checked) { border-color: var(--side); color: var(--side); background: color-mix(in srgb, var(--side) 10%, transparent) }

/* Each coin is a radio button. Those up to the chosen one turn gold. */
.amounts { display: flex; flex-wrap: wrap; gap: .5rem }
.amount {
  position: relative; display: flex; align-items: center; justify-content: center;
  width: 3.25rem; height: 3.25rem; border: 2px dashed var(--gold-edge); border-radius: 50%;
  font-weight: 600; transition: background-color .15s;
}
.amount:first-child { border-color: var(--muted-foreground); font-size: .85rem }
.amount input { position: absolute; inset: 0; width: 100%; height: 100%; margin: 0; opacity: 0; cursor: pointer }
.amount:has(:checked) { border-style: solid; background: var(--muted) }
.amount.lit { border-style: solid; background: var(--gold); color: #4a3100 }
.amount:has(:focus-visible) { outline: 2px solid var(--ring); outline-offset: 2px }
.ballot form > p { margin: 0 }
.ballot .primary { padding: .7rem 1.25rem }
