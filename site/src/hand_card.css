.hand-card {
  display: flex;
  flex-direction: column;
  align-items: center;
  gap: 0.6rem;
  text-align: center;
  overflow-wrap: anywhere;
  background: linear-gradient(color-mix(in srgb, var(--polish) 10%, var(--card)), var(--card) 70%);
}

hgroup p { margin: 0; font-size: 0.85rem }

@media (width < 40rem) {
  .hand-card { --hand-width: 6rem; padding: 1rem 0.6rem }
}
