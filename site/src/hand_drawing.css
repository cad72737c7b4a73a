.hand {
  width: 100%;
  max-width: var(--hand-width, 9rem);
  mask-image: linear-gradient(black 84%, transparent);
}

.mirrored { transform: scaleX(-1) }
.skin { fill: light-dark(#e3b79c, #a9795e) }
.nail { fill: var(--polish) }
.shine { stroke: white; stroke-width: 1.6; stroke-linecap: round; opacity: 0.55 }
.chip { fill: #fdf0e8 }
