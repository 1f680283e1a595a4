.report { width: 34rem }
h2 { font-size: 1.35rem }
.stats { display: grid; grid-template-columns: repeat(3, 1fr); gap: 1rem }
.advice { margin-top: 1rem }
