.welcome {
  display: grid; grid-template-columns: repeat(auto-fit, minmax(min(100%, 20rem), 1fr));
  gap: 2rem 4rem; align-items: center; align-content: center;
  max-width: 62rem; min-height: 100dvh; margin-inline: auto; padding: 2rem 1.25rem;
}
.pitch { display: grid; gap: 1.25rem; font-size: 1.1rem }
.pitch > * { margin: 0 }
.pitch h1 { font-size: clamp(2.4rem, 6vw, 3.6rem) }
.coins { display: flex; gap: .5rem; --token-size: 3rem }
.sign-in { width: 100%; max-width: 24rem; margin-inline: auto }
.sign-in-again { width: 26rem; border: 0; background: none; box-shadow: none }
.sign-in-again[open] { display: grid; gap: 1rem }
.sign-in-again > .row { order: -1 }
.sign-in-again::backdrop { background: var(--background) }
