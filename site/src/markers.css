.route { fill: none; stroke: #ffd23f; stroke-width: 18; stroke-linecap: round; opacity: 0.7; }
.goal { fill: #ffd23f55; stroke: #b98a14; stroke-width: 1.5; stroke-dasharray: 5 4; }
.target { cursor: pointer; }
.target rect { fill: var(--paper); stroke: var(--side); stroke-width: 1.2; stroke-dasharray: 3 2; }
.target text { font: bold 11.5px var(--font-sans); fill: var(--side); text-anchor: middle; }
.best rect, .target:hover rect { fill: var(--side); stroke: var(--paper); stroke-dasharray: none; }
.best text, .target:hover text { fill: white; }
