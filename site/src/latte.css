.latte { display: block; flex: none; width: var(--latte-size, 4rem); height: auto; aspect-ratio: 1 }
.saucer { fill: var(--saucer, #e9dfd2) }
.cup { fill: #fffdf9; stroke: #00000022; stroke-width: 0.8 }
.roast { fill: #7a3c17 }
.crema, .etched { fill: #ad642b }
.foam { fill: #fff6e6; stroke: #ad642b; stroke-linejoin: round; stroke-linecap: round }
.foam path, .foam circle, .foam ellipse { stroke-width: calc(var(--latte-size, 4rem) / 80); vector-effect: non-scaling-stroke }
.foam .stem { fill: none }
.foam .trail { fill: none; stroke: #fff6e6; stroke-width: 5; vector-effect: none }
