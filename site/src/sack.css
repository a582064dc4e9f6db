.sack path { fill: var(--side); stroke: var(--paper); stroke-width: 1; stroke-linejoin: round; }
.sack text { font: bold 13px var(--font-sans); fill: white; text-anchor: middle; }
.sack .cord { stroke-width: 1.6; stroke-linecap: round; }
.rate-urgent path { stroke: var(--brass); stroke-width: 2.2; }
.rate-parcel path { fill: var(--paper); stroke: var(--side); stroke-width: 1.5; }
.rate-parcel text { fill: var(--side); }
.lost path { fill: #d6d2cb; stroke: var(--side); stroke-width: 1.2; }
.lost text { fill: var(--side); }
.sack-icon { display: inline-block; width: 1.7em; height: 2em; flex: none; vertical-align: middle; }
