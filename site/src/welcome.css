.welcome {
  display: grid;
  grid-template-columns: repeat(auto-fit, minmax(min(20rem, 100%), 1fr));
  place-content: center;
  align-items: center;
  gap: 2rem 4rem;
  max-width: 58rem;
  min-height: 100dvh;
  margin-inline: auto;
  padding: 1.5rem;
  text-align: center;
}

.welcome > :global(.sign-in) { text-align: start }
.hands { --hand-width: min(11rem, 26vw); display: flex; justify-content: center; gap: 0.5rem }
h1 { font-size: clamp(1.9rem, 4vw, 2.5rem) }
p { font-size: 1.1rem }
