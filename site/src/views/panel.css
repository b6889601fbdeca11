.panel { width: 36rem; max-width: calc(100vw - 1.5rem); background: var(--wall); color: var(--ink) }
.panel.roomy { width: 62rem }
.title { display: flex; justify-content: space-between; align-items: center }
h2 { margin: 0; font-size: 1.7rem }
