.mesh {
  stroke: var(--step);
  stroke-opacity: 0.5;
  stroke-width: 7;
}

.step { filter: drop-shadow(0 0 8px #000) }

.line {
  stroke: var(--step);
  stroke-width: 18;
}

.tip {
  fill: var(--step);
  stroke: var(--on-step);
  stroke-width: 6;
  stroke-linejoin: round;
}

.old-peg {
  fill: none;
  stroke: var(--step);
  stroke-width: 12;
}

.minus {
  stroke: var(--on-step);
  stroke-width: 16;
  stroke-linecap: round;
}

text {
  fill: var(--on-step);
  font-size: 68px;
  font-weight: 700;
  text-anchor: middle;
}
