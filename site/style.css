@import "stet/look";

@palette { color: #3b3f8f; gray: warm }

/* Yes and No are teal and rust, which color-blind readers can tell apart. Gold is for bonus votes. */
:root {
  --font-heading: "Iowan Old Style", "Palatino Linotype", Palatino, Charter, Georgia, serif;
  --font-size: 15px;
  --radius: 12px;
  --yes: light-dark(#0b6e69, #5fd0c5);
  --no: light-dark(#a8431f, #f59e7d);
  --gold: #f2b93b;
  --gold-edge: #b07d10;
  --gold-text: light-dark(#7a5200, #f6cf73);
  --gold-wash: light-dark(#fdf5de, #322a15);
}

h1, h2 { font-family: var(--font-heading); overflow-wrap: anywhere }
h2 { font-size: 1.45rem; line-height: 1.25; text-wrap: pretty }
h1 { font-size: clamp(1.6rem, 4vw, 2.1rem); line-height: 1.2 }
.brand { font-family: var(--font-heading); font-size: 1.15rem }
.own-name { max-width: 10rem; overflow: hidden; text-overflow: ellipsis }

.card.stack > * { margin-block: 0 }
.flow > hgroup, .narrow > h1 { margin-bottom: 1.5rem }
.flow form { max-width: none }
.flow.narrow { max-width: 42rem }
@media (min-width: 48rem) { .flow td { padding-block: .7rem } }

textarea { min-height: 7rem }
.hint { display: block; margin-top: .35rem; color: var(--muted-foreground) }
.eyebrow { color: var(--muted-foreground); font-size: .8rem; letter-spacing: .06em; text-transform: uppercase }
.background { max-width: 44rem; font-size: 1.05rem; line-height: 1.6; white-space: pre-line; overflow-wrap: anywhere }
.facts { display: flex; flex-wrap: wrap; align-items: center; gap: .5rem 1.25rem }
.fact { display: inline-flex; align-items: center; gap: .4rem; color: var(--muted-foreground); font-size: .9rem }

.heading { gap: .6rem }
.heading + * { margin-top: 1.5rem }
.with-aside { display: grid; grid-template-columns: minmax(0, 1fr); gap: 1.5rem 2rem; align-items: start }
@media (min-width: 56rem) { .with-aside { grid-template-columns: minmax(0, 1fr) 20rem } }

/* A card whose heading's link covers all of it. */
.linked { position: relative; --gap: .6rem }
.linked:hover { border-color: var(--primary-text) }
.linked h2 a { color: inherit; text-decoration: none }
.linked h2 a::after { content: ""; position: absolute; inset: 0 }

/* A bonus vote is drawn as a gold coin. */
.token {
  display: inline-grid; place-items: center; flex: none;
  width: var(--token-size, 1.75rem); height: var(--token-size, 1.75rem);
  border: 2px solid var(--gold-edge); border-radius: 50%;
  background: var(--gold); color: #6b4700;
}
.token svg { width: 58%; height: 58%; fill: currentColor; color: inherit }
.token.held { border-style: dashed; background: none; color: var(--gold-edge) }
.token.spent { border-color: transparent; background: color-mix(in srgb, var(--foreground) 14%, transparent); color: var(--gold-wash) }

.yes { --side: var(--yes) }
.no { --side: var(--no) }
.abstain, .lapsed { --side: var(--muted-foreground) }
.vote {
  display: inline-block; padding: .15rem .7rem; border-radius: 2rem; font-weight: 600; white-space: nowrap;
  color: var(--side); background: color-mix(in srgb, var(--side) 10%, transparent);
}
.vote .bonus { font-weight: 400 }

.signed-out { visibility: hidden }
