rect { transition: x 0.5s, y 0.5s, width 0.5s, height 0.5s }
.patch-going { fill: var(--going) }
.patch-staying { fill: var(--safe) }
.patch-outline { fill: none; stroke: #14734a; stroke-width: 1.5; vector-effect: non-scaling-stroke }
.balance-point { transition: translate 0.35s ease-out }
