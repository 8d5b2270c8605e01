path { transition: d 0.5s }
.patch-going { fill: var(--going) }
.patch-staying { fill: var(--safe); stroke: var(--safe); stroke-width: 2; vector-effect: non-scaling-stroke }
.patch-outline { fill: none; stroke: #14734a; stroke-width: 1.2; vector-effect: non-scaling-stroke }
.balance-point { transition: translate 0.35s ease-out }
