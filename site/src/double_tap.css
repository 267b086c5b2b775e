.shield { position: fixed; inset: 0; z-index: 10 }
