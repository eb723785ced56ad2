circle {
  transform-box: fill-box;
  transform-origin: center;
  transition: scale 0.12s;
}

circle.hovered { scale: 1.3 }

.corner {
  fill: #fff8e4;
  stroke: #24120a;
}

.corner.hovered { scale: 1.8 }

.seam-corner,
.seam-peg {
  fill: #24120a;
  stroke: var(--gold);
}

.next-seam {
  stroke: #fff8e4;
  stroke-width: 7;
  stroke-dasharray: 20 16;
}

.chosen {
  fill: none;
  stroke: var(--gold);
  stroke-width: 7;
  stroke-linejoin: round;
}

.pathway { pointer-events: none }

.catches {
  stroke: var(--hurt);
  stroke-width: 18;
  stroke-dasharray: 1 26;
  stroke-linecap: round;
}

.hint {
  fill: none;
  stroke: #8fe3ff;
  stroke-width: 10;
  filter: drop-shadow(0 0 8px #000);
}

.hint path { stroke-dasharray: 24 20 }
