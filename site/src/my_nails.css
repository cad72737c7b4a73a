.hands { --hand-width: 5.5rem; display: flex; justify-content: center; width: 12rem }
small { white-space: normal }

/* On a phone the button goes under an entry's lines, which need the whole width. */
.list > li { flex-wrap: wrap }
.list > li > div { flex: 1 1 20rem }
.list small + small { margin-top: 0.25rem }
