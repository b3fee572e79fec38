h2 { font: 500 1.4rem var(--font-heading); outline: none }
ul { margin: 0 0 0.9rem; padding-left: 1.1rem }
li { margin: 0.15rem 0 }
strong { color: #ff8fb4 }
