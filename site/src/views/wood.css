.moon { fill: #f8f0da }
.crater { fill: #eee3c6 }
.timber { fill: var(--wood) }

.grain {
  stroke: #24120a;
  stroke-width: 9;
  stroke-linejoin: round;
}

.bark {
  stroke: #33190d;
  stroke-width: 24;
  stroke-linecap: round;
}
