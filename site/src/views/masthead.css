header { display: flex; align-items: center; gap: 0.4rem }
h1 { flex: 1; margin: 0; font-size: clamp(1rem, 4.3vw, 1.9rem); line-height: 1.05 }
em, .total { color: var(--berry) }

button { background: var(--paper); box-shadow: 0 1px 3px #5a341c40; color: var(--ink) }
button:hover { background: #fff3dc }
