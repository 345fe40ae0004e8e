@import "stet/look";

@palette { color: #3b3f8f; gray: warm }

/* Yes and No are teal and rust, which color-blind readers can tell apart. Gold is for bonus votes. */
:root {
  --font-heading: "Iowan Old Style", "Palatino Linotype", Palatino, Charter, Georgia, serif;
  --font-size: 15px;
  --radius: 12px;
  --yes: light-dark(#0b6e69, #5fd0c5);
  --no: light-dark(#a8431f, #f59e7d);
  --gold: #f2b93b;
  --gold-edge: #b07d10;
  --gold-text: light-dark(#7a5200, #f6cf73);
  --gold-wash: light-dark(#fdf5de, #322a15);
}

h1, h2, h3 { overflow-wrap: anywhere }
h1 { font-size: clamp(1.6rem, 4vw, 2.1rem); line-height: 1.2 }
.brand { font-family: var(--font-heading); font-size: 1.15rem }
.own-name { max-width: 10rem; overflow: hidden; text-overflow: ellipsis }

/* A bonus vote is drawn as a gold coin. */
.token {
  display: inline-grid; place-items: center; flex: none;
  width: var(--token-size, 1.75rem); height: var(--token-size, 1.75rem);
  border: 2px solid var(--gold-edge); border-radius: 50%;
  background: var(--gold); color: #6b4700;
}
.token svg { width: 58%; height: 58%; fill: currentColor; color: inherit }

.signed-out { visibility: hidden }
