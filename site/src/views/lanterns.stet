// Lanterns, which go up when a cake comes out whole.

// Where each one comes to rest, and its size.
const lanterns = [
  (-960, -800, 1.5), (970, -860, 1.3), (-690, -1030, 0.9), (1080, -520, 0.9), (-1100, -430, 0.8),
  (700, -1050, 0.75), (-1000, 760, 1.0), (1010, 720, 1.15),
]

pub view Lanterns(count: Int) {
  for i, (x, y, size) in lanterns.first_items(count) key i {
    <g class="lantern" style.animation-delay="{i * 180}ms">
      <g transform="translate({x} {y}) scale({size})">
        <path class="tassel" d="M0,60 V125 M-11,125 V95 M11,125 V95"/>
        <rect class="cap" x="-28" y="-66" width="56" height="132" rx="8"/>
        <ellipse class="paper" rx="70" ry="55"/>
        <ellipse class="rib" rx="42" ry="55"/>
        <ellipse class="rib" rx="14" ry="55"/>
      </g>
    </g>
  }
}
