h2 { margin: 0; font-size: 1.1rem; overflow-wrap: anywhere }
h2 small { font-family: var(--font-sans); font-weight: normal }
.came-in { margin: 0; overflow-wrap: anywhere }
