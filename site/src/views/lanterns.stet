// Lanterns, which go up when a cake comes out whole.

// Each one's place across the board, its size, and how many seconds it waits.
const lanterns = [
  (-1010, 1.0, 0.0), (960, 1.2, 0.3), (-790, 0.7, 0.9), (1090, 0.7, 1.2), (-1110, 0.8, 1.9),
  (800, 0.85, 2.1), (-900, 1.25, 2.9), (1020, 0.95, 3.3),
]

pub view Lanterns(count: Int) {
  for i, (x, size, delay) in lanterns.first_items(count) key i {
    <g class="lantern" style.animation-delay="{delay}s">
      <g transform="translate({x} 0) scale({size})">
        <path class="tassel" d="M0,60 V125 M-11,125 V95 M11,125 V95"/>
        <rect class="cap" x="-28" y="-66" width="56" height="132" rx="8"/>
        <ellipse class="paper" rx="70" ry="55"/>
        <ellipse class="rib" rx="42" ry="55"/>
        <ellipse class="rib" rx="14" ry="55"/>
      </g>
    </g>
  }
}
