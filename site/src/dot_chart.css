.chart { display: grid; gap: 1.5rem; margin: 0 }
figcaption { display: grid; gap: 0.5rem; color: inherit; font-size: inherit }
h3 { font-size: 1rem }
svg { overflow: visible }

.legend { display: flex; flex-wrap: wrap; gap: 0.3rem 1.4rem; font-size: 0.9rem }
.legend > span { display: inline-flex; align-items: center }
.key { --polish: var(--muted-foreground); width: 1.2rem; height: 1px; translate: 7px }

.line {
  display: grid;
  grid-template-columns: 9rem minmax(0, 1fr) 7.5rem;
  align-items: center;
  column-gap: 1.25rem;
  padding-inline: 0.5rem;
  border-radius: 0.4rem;
  font-size: 0.9rem;
}

.client:hover { background: var(--muted) }
.client.own { background: color-mix(in srgb, var(--primary) 10%, transparent); font-weight: 600 }
.name { overflow: hidden; text-overflow: ellipsis; white-space: nowrap; text-align: left }
.note { color: var(--muted-foreground); text-align: end }
.track { display: block; width: 100%; height: 34px }

.axis { color: var(--muted-foreground); font-size: 0.8rem }
.axis .name { text-align: end }
.axis .track { height: 20px }
.axis text { fill: currentColor; text-anchor: middle }

.grid { stroke: var(--border) }
.join { stroke: var(--muted-foreground); stroke-width: 2 }
.open .join { stroke-dasharray: 3 4 }
.mark { fill: var(--card); stroke: var(--polish); stroke-width: 2.2; stroke-linejoin: round }
.mark.chipped { fill: var(--polish) }

/* On a phone the dots get the whole width, under the name and the note. */
@media (width < 40rem) {
  .line { grid-template-columns: minmax(0, 1fr) auto; padding-block: 0.2rem }
  .track { grid-area: 2 / 1 / 3 / 3 }
  .axis .name { text-align: start }
}
