.fan { --arrow: var(--jade) }
.fan.outside { --arrow: var(--hurt) }

.dial {
  fill: #120d1f;
  fill-opacity: 0.22;
  stroke: #fff3d6;
  stroke-opacity: 0.35;
  stroke-width: 4;
}

.shut {
  fill: #120d1f;
  fill-opacity: 0.55;
  stroke: var(--hurt);
  stroke-width: 8;
  stroke-dasharray: 18 15;
}

.rib { fill: #fff8e4 }
.rib.odd { fill: #e9d9b0 }
.rib.aimed { fill: #5ff0b4 }

.shaft {
  stroke: var(--arrow);
  stroke-width: 10;
  stroke-linecap: round;
}

.outside .shaft { stroke-dasharray: 14 22 }

.arrow {
  fill: var(--arrow);
  stroke: #fff8e4;
  stroke-linejoin: round;
}

.pivot {
  fill: var(--wood);
  stroke: #fff8e4;
}

text {
  fill: #fff;
  font-size: 58px;
  font-weight: 700;
  text-anchor: middle;
}
