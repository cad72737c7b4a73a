.segmented { align-self: start; justify-self: start }
.days { display: grid; grid-template-columns: repeat(auto-fill, minmax(7.5rem, 1fr)); gap: 0.5rem }
.days button { display: grid; gap: 0; height: auto; padding-block: 0.5rem }
