// The marks that show what can be taken hold of, and what taking hold would do.
import ../gesture { Grip }
import ../rules/compass { toward }
import ../rules/geometry { Edge }
import ../rules/mold { Mold, seam }
import ../rules/release { catches }
import ../rules/sawing
import ../rules/sweep { leads }
import ../rules/vector { Vector }
import ./handle_sizes { corner_dot, peg_ring, seam_ring }
import ./paths

pub view Handles(mold: Mold, hovered: Grip?) {
  if hovered is some(:bare_corner(corner)) and sawing.saw(mold, corner) is some(sawn) {
    <path class="next-seam" d={paths.lines([seam(sawn.cake, sawn.sections[mold.sections.size])])}/>
  }
  for corner, point in mold.cake.corners() key corner {
    <circle
      class="corner"
      class.hovered={hovered == :bare_corner(corner)}
      cx={point.x}
      cy={point.y}
      r={corner_dot.radius}
      stroke-width={corner_dot.outline}
    />
  }
  for place, section in mold.sections key section.wood {
    (inner, outer) = (mold.cake.corner(section.corner), toward(section.peg))
    <circle
      class="seam-corner"
      class.hovered={hovered == :seam_corner(place)}
      cx={inner.x}
      cy={inner.y}
      r={seam_ring.radius}
      stroke-width={seam_ring.outline}
    />
    <circle
      class="seam-peg"
      class.hovered={hovered == :seam_peg(place)}
      cx={outer.x}
      cy={outer.y}
      r={peg_ring.radius}
      stroke-width={peg_ring.outline}
    />
  }
}

// The outline of the chosen section, and all the ground that it will pass over.
pub view Pathway(mold: Mold, place: Int) {
  live outline = paths.section_points(mold, place)
  live direction = mold.direction(place)
  live onward = Vector.of(@direction) * 2.4
  live strips = mold.outline(place).filter(edge => leads(edge, @direction)).map(edge => {
    (from, to) = (Vector.of(edge.from), Vector.of(edge.to))
    paths.polygon([from, from + @onward, to + @onward, to])
  })

  <radialGradient id="fading" gradientUnits="userSpaceOnUse" cx="0" cy="0" r="1250">
    <stop offset="0.75" stop-color="#fff" stop-opacity="0.16"/>
    <stop offset="1" stop-color="#fff" stop-opacity="0"/>
  </radialGradient>
  <clipPath id="beyond-section">
    <path clip-rule="evenodd" d="M-2000,-2000 h4000 v4000 h-4000Z M{@outline}Z"/>
  </clipPath>
  <path class="pathway" d={@strips.join("")} fill="url(#fading)" clip-path="url(#beyond-section)"/>
  <polygon class="chosen" points={@outline}/>
}

// The carved edges that keep a section's arrow out of its fan.
pub view Catches(mold: Mold, place: Int) {
  <path class="catches" d={paths.lines(catches(mold, place))}/>
}

pub view HintedSeams(seams: [Edge]) {
  for i, line in seams key i {
    <g class="hint">
      <path d={paths.lines([line])}/>
      <circle cx={line.from.x} cy={line.from.y} r="48"/>
    </g>
  }
}
