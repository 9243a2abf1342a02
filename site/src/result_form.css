@media (width < 40rem) { textarea { min-height: 3rem } }
