.ballot h2 { display: flex; align-items: center; gap: .5rem }
.ballot fieldset { margin: 0; padding: 0; border: 0 }
.sealed :global(.vote) { padding: .5rem 1rem; font-size: 1.2rem }

.sides { display: flex; flex-wrap: wrap; gap: .75rem; width: 100% }
.side-tile {
  display: flex; flex: 1 1 7rem; align-items: center; justify-content: center; gap: .6rem; width: auto; padding: 1rem;
  border: 2px solid var(--border); border-radius: var(--radius); cursor: pointer;
  font: 700 1.5rem var(--font-heading);
}
.side-tile input { font-size: 1rem }
.side-tile input:checked { border-color: var(--side); background-color: var(--side) }
.side-tile:hover { border-color: var(--side) }
.side-tile:has(:checked) { border-color: var(--side); color: var(--side); background: color-mix(in srgb, var(--side) 10%, transparent) }

.ballot form > p { margin: 0 }
.ballot .primary { padding: .7rem 1.25rem }
