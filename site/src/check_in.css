progress { width: 100% }

/* These are pressed with a thumb, and by someone who is minding their nails. */
button:not(.link) { min-height: 2.75rem }
button.both { width: 100%; min-height: 3.25rem; font-size: 1.05rem }
.buttons { display: grid; gap: 0.5rem; width: 100%; max-width: 14rem; margin-top: auto }
.small-print { font-size: 0.9rem }
