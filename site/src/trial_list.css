.trials {
  display: grid;
  grid-template-columns: repeat(auto-fill, minmax(min(24rem, 100%), 1fr));
  gap: 1.25rem;
  padding: 0;
  list-style: none;
}

.trials > li { margin: 0 }
/* A card's counts are on two lines that belong together. */
.trials .row p { margin: 0 }
h2 { overflow-wrap: anywhere }

/* The title's link covers the whole card, apart from its button. */
.trials > li, .trials .button { position: relative }
.trials > li:hover { border-color: var(--primary) }
h2 a { color: inherit; text-decoration: none }
h2 a::after { content: ""; position: absolute; inset: 0 }
