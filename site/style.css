@import "stet/look";

@palette { color: #a82a5c; gray: warm }

:root {
  --radius: 0.8rem;
  --font-size: 16px;
  --font-heading: "Iowan Old Style", "Palatino Linotype", Palatino, Georgia, serif;
}

.brand { font-family: var(--font-heading); white-space: nowrap }
h2 { font-family: var(--font-heading); font-size: 1.3rem }
form.card { max-width: none }

/* Signing in */
.sign-in { width: 100%; max-width: 24rem; margin-inline: auto }
.signed-out { visibility: hidden }
.sign-in-again { width: 26rem; border: 0; background: none; box-shadow: none }
.sign-in-again[open] { display: grid; gap: 1rem }
.sign-in-again > .row { order: -1 }
.sign-in-again::backdrop { background: var(--background) }
fieldset[name=code] { display: contents }
