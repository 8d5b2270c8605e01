.board {
  position: relative;
  container-type: inline-size;
  outline: none;
  user-select: none;
}

svg {
  display: block;
  width: 100%;
  border-radius: var(--panel-radius);
  background: linear-gradient(#3d3059, #6f5590);
}

.rock { fill: #96594c }
.cracks { fill: none; stroke: #6d3d3d; stroke-width: 3 }
.mist { fill: #fff; opacity: 0.13 }
.cloth { fill: #fbf0d9; shape-rendering: crispEdges }
.cloth.shaded { fill: #f1e0bf }
.hem { fill: none; stroke: #c9ac7c; stroke-width: 1.5; stroke-dasharray: 6 5 }
.tubing { fill: none; stroke: #f29a38; stroke-width: 10 }
.compass { fill: #fff3e2; font-size: 15px; font-weight: 700; letter-spacing: 5px; text-anchor: middle }

.piece { transition: translate 0.35s ease-out, scale 0.45s ease-in, opacity 0.45s ease-in }
.piece.gone { scale: 0.2; opacity: 0 }
.weight circle { fill: var(--ink) }
.weight text { fill: #fff; font-size: 17px; font-weight: 700; text-anchor: middle }

@container (width < 460px) {
  .weight > * { scale: 1.3 }
}

.thing { translate: 0 24px; transition: translate 0.2s, scale 0.2s }
.thing.held { translate: 0 20px; scale: 1.18 }
