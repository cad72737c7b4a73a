.segmented { justify-self: start }
.choice { padding: 0.75rem 1rem; border: 1px solid var(--input); border-radius: var(--radius); cursor: pointer }
.choice:has(:checked) { border-color: var(--primary); background: color-mix(in srgb, var(--primary) 9%, transparent) }
