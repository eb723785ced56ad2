// The sections of the mold, and the moon that they sit on.
import ../rules/geometry { block_radius }
import ../rules/mold { Mold }
import ./paths

pub view WoodDefinitions() {
  // Repeating one ring gives the block a tree's rings, which run on from section to section.
  <radialGradient
    id="grain"
    gradientUnits="userSpaceOnUse"
    cx="-90"
    cy="60"
    fx="-96"
    fy="66"
    r="46"
    spreadMethod="repeat"
  >
    <stop offset="0" stop-color="#fff" stop-opacity="0.04"/>
    <stop offset="0.75" stop-color="#000" stop-opacity="0.03"/>
    <stop offset="0.92" stop-color="#000" stop-opacity="0.13"/>
    <stop offset="1" stop-color="#fff" stop-opacity="0.04"/>
  </radialGradient>
  <radialGradient id="moonlight">
    <stop offset="0.78" stop-color="#9aa2ff" stop-opacity="0.35"/>
    <stop offset="1" stop-color="#9aa2ff" stop-opacity="0"/>
  </radialGradient>
}

const craters = [
  (-520, -480, 150), (560, 420, 190), (640, -380, 90), (-610, 520, 110), (60, -790, 70),
  (-60, 800, 60),
]

pub view Moon() {
  <circle class="halo" r="1180" fill="url(#moonlight)"/>
  <circle class="moon" r={block_radius - 30}/>
  for i, (x, y, radius) in craters key i { <circle class="crater" cx={x} cy={y} r={radius}/> }
}

pub view WoodSection(mold: Mold, place: Int) {
  live outline = paths.section_points(mold, place)
  live rim = paths.lines(mold.faces(place).filter(face => face.kind == :rim).map(face => face.edge))

  <polygon class="timber" data-wood={mold.sections[place].wood} points={@outline}/>
  <polygon class="grain" points={@outline} fill="url(#grain)"/>
  <path class="bark" d={@rim}/>
}
