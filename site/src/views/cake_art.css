.toasting {
  fill: none;
  stroke: #a3490f;
  stroke-opacity: 0.13;
  stroke-linejoin: round;
}

.grooves,
.relief {
  fill: none;
  stroke: currentColor;
  stroke-width: 1.3;
  stroke-linecap: round;
  stroke-linejoin: round;
}

.grooves { color: #a85a18 }
.relief { color: #ffe9b5 }
.dot { fill: currentColor }

.thumbnail polygon {
  fill: #f0b04f;
  stroke: #c9772a;
  stroke-width: 30;
  stroke-linejoin: round;
}

.thumbnail .grooves { stroke-width: 2.6 }
