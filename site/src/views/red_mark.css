.red-mark {
  stroke: #f01e2c;
  stroke-linecap: round;
}
