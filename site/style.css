@import "stet/look";

@palette { color: #a82a5c; gray: warm }

:root {
  --polish: #c23a6a;
  --radius: 0.8rem;
  --font-size: 16px;
  --font-heading: "Iowan Old Style", "Palatino Linotype", Palatino, Georgia, serif;
}

.brand { font-family: var(--font-heading); white-space: nowrap }
h2 { font-family: var(--font-heading); font-size: 1.3rem }
form.card, p.alert { max-width: none }
input[role=combobox] { width: 100% }
.flow > section { border-top: 1px solid var(--border) }
.back { display: flex; align-items: center; gap: 0.35rem; width: fit-content; color: var(--muted-foreground); text-decoration: none }

/* Each coat has a color and a shape, so that nobody has to go by color alone. */
.coat-a { --polish: light-dark(#0b7f86, #3cc2c9) }
.coat-b { --polish: light-dark(#c25a0a, #f59a4a) }
.coat-name { color: var(--polish); font: 700 1.5rem/1.15 var(--font-heading) }

.coat-label::before {
  content: "";
  display: inline-block;
  width: 0.7em;
  height: 0.7em;
  margin-inline-end: 0.45em;
  border-radius: 50%;
  background: var(--polish);
}

.coat-label.coat-b::before { border-radius: 1px; transform: rotate(45deg) scale(0.88) }

/* The left hand is always on the left, even on a phone. */
.hand-pair { display: grid; grid-template-columns: repeat(2, minmax(0, 1fr)); gap: 0.75rem }

/* Signing in */
.sign-in { width: 100%; max-width: 24rem; margin-inline: auto }
.signed-out { visibility: hidden }
.sign-in-again { width: 26rem; border: 0; background: none; box-shadow: none }
.sign-in-again[open] { display: grid; gap: 1rem }
.sign-in-again > .row { order: -1 }
.sign-in-again::backdrop { background: var(--background) }
fieldset[name=code] { display: contents }
