fieldset { margin: 0; padding: 0; border: 0 }
.source span, .after span { min-width: 0; overflow-wrap: anywhere }
.source small { display: block }
.afterward { display: grid; gap: .6rem; padding: 1rem; border-radius: var(--radius); background: var(--muted) }
.afterward p { margin: 0 }
.after { display: flex; flex-wrap: wrap; align-items: center; justify-content: space-between; gap: .25rem 1rem }
