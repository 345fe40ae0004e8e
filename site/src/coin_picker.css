/* Each coin is a radio button. Those up to the chosen one turn gold. */
.amounts { display: flex; flex-wrap: wrap; gap: .5rem }
.amount {
  position: relative; display: flex; align-items: center; justify-content: center;
  width: 3.25rem; height: 3.25rem; border: 2px dashed var(--gold-edge); border-radius: 50%;
  font-weight: 600; transition: background-color .15s;
}
.amount.zero { border-color: var(--muted-foreground); font-size: .85rem }
.amount input { position: absolute; inset: 0; width: 100%; height: 100%; margin: 0; opacity: 0; cursor: pointer }
.amount:has(:checked) { border-style: solid; background: var(--muted) }
.amount.lit { border-style: solid; background: var(--gold); color: #4a3100 }
.amount:has(:focus-visible) { outline: 2px solid var(--ring); outline-offset: 2px }
