.hand-cell { display: grid; padding-block: 0.35rem }
