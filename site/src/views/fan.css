.fan { --arrow: var(--jade) }
.fan.outside { --arrow: var(--hurt) }

.dial {
  fill: #120d1f;
  fill-opacity: 0.3;
  stroke: #fff3d6;
  stroke-opacity: 0.35;
  stroke-width: 4;
}

.dial.shut {
  stroke: var(--hurt);
  stroke-opacity: 1;
  stroke-width: 8;
  stroke-dasharray: 18 16;
}

.rib { fill: #fff8e4 }
.rib.odd { fill: #bfe3cd }

.arrow {
  fill: var(--arrow);
  stroke-linecap: round;
  stroke-linejoin: round;
  filter: drop-shadow(0 0 5px #000c);
}

.shaft {
  stroke: var(--arrow);
  stroke-width: 8;
}

.outside .shaft { stroke-dasharray: 14 24 }

.head {
  stroke: #fff8e4;
  stroke-width: 6;
}

.pivot {
  fill: var(--wood);
  stroke: #fff8e4;
  stroke-width: 8;
}

text {
  fill: #fff;
  font-size: 58px;
  font-weight: 700;
  text-anchor: middle;
}
