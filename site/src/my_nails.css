.hands { --hand-width: 5.5rem; display: flex; justify-content: center; width: 12rem }
small { white-space: normal }
