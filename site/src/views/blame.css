/* They share one glow, so that none is washed out by its neighbor's. */
.marks { filter: drop-shadow(0 0 6px #fff) }

/* In a mask, black makes a hole, and white fills it in again. */
.hole { fill: #000 }
.solid { fill: #fff }
.outlined { stroke: #000 }

.middle-half { stroke: #fff; stroke-width: 12 }
