.shadow {
  fill: var(--wood);
  fill-opacity: 0.1;
  stroke: var(--wood);
  stroke-width: 5;
  stroke-dasharray: 18 14;
}

.wound { fill: #f2a79a }
.scrap.loose { filter: drop-shadow(0 8px 10px #4a1d0acc) }
.whole-cake { filter: drop-shadow(0 14px 14px #6b3a1080) }

.number path { fill: #fff8e4 }

.number circle {
  fill: var(--wood);
  stroke: #fff8e4;
  stroke-width: 8;
}

.number text {
  fill: #fff;
  font-size: 58px;
  font-weight: 700;
  text-anchor: middle;
}
