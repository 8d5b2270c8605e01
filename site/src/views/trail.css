.trail { fill: var(--kit); stroke: var(--ink); stroke-width: 2.5; stroke-linejoin: round }
.better { fill: var(--better); stroke-dasharray: 6 4 }
text { stroke: #fff; stroke-width: 6; stroke-dasharray: none; paint-order: stroke; font-size: 26px; font-weight: 800; text-anchor: middle }
