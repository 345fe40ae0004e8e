.my-ballot { margin-inline-start: auto }
.call { display: inline-flex; align-items: center; gap: .35rem; color: var(--primary-text); font-weight: 600 }
.excerpt {
  display: -webkit-box; -webkit-box-orient: vertical; -webkit-line-clamp: 2;
  overflow: hidden; overflow-wrap: anywhere;
}

.recent { gap: .25rem }
.recent a { color: inherit; text-decoration: none }
.recent a:hover { text-decoration: underline }
.recent small { margin-top: .35rem }
.steps { display: grid; gap: .75rem }

/* On a phone the supply comes before the questions, and the latest results come after them. */
@media (width < 56rem) {
  aside { display: contents }
  aside > :global(.supply) { order: -1 }
}
