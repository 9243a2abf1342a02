.results { display: grid; gap: inherit }
.results button:disabled { pointer-events: none }
.results button { width: 100%; min-height: 3rem }
.outcomes button { min-height: 4rem; border: 0; font-size: 1.15rem; color: #fff }
.is-clean { background: #17734a }
.is-troubled { background: #b42318 }
