.easel { cursor: crosshair }
.replaced { opacity: 0.2 }

.limit {
  fill: none;
  stroke: #c9b88f;
  stroke-width: 6;
  stroke-dasharray: 24 22;
}

text {
  fill: #8d7b50;
  font: italic 90px var(--font-heading);
  text-anchor: middle;
}

.outline,
.trail {
  fill: none;
  stroke: #7a3d12;
  stroke-width: 8;
  stroke-linecap: round;
  stroke-linejoin: round;
}

.trail { stroke: #d9842b; stroke-width: 20 }

.corner {
  fill: #fff8e4;
  stroke: #7a3d12;
  stroke-width: 7;
  cursor: pointer;
}

/* The pen is only shown to someone who is using the keyboard. */
.pen {
  visibility: hidden;
  fill: none;
  stroke: #1b56c4;
  stroke-width: 10;
}

.easel:focus-visible .pen { visibility: visible }
.easel:focus:not(:focus-visible) { outline: none }
.pen.down circle { fill: #1b56c480 }

ul {
  display: grid;
  flex: 1;
  align-content: start;
  gap: 0.4rem;
  margin: 0;
  padding-inline-start: 1.1rem;
  color: var(--muted-foreground);
  font-size: 0.9rem;
}
