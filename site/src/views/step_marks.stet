// What an answer to "What next?" shows on the board. It's all in solid violet, since red is for
// damage, and dashed blue for Hint's seams.
import ../layout { arrow_length, hub }
import ../rules/compass { toward }
import ../rules/geometry { Edge }
import ../rules/mold { Mold, seam }
import ../rules/steps { Answer, Step }
import ../rules/vector { Vector }
import ./fan { arrowhead }
import ./handle_sizes { peg_ring }
import ./paths

pub view StuckMarks(answer: Answer) {
  <pattern
    id="mesh"
    patternUnits="userSpaceOnUse"
    width="56"
    height="56"
    patternTransform="rotate(45)"
  >
    <path class="mesh" d="M0,28 H56 M28,0 V56"/>
  </pattern>
  for place in answer.stuck {
    <polygon
      class="stuck"
      data-wood={answer.mold.sections[place].wood}
      points={paths.section_points(answer.mold, place)}
      fill="url(#mesh)"
    />
  }
}

pub view StepMark(mold: Mold, step: Step) {
  after = step.leads_to

  <g class="step">
    match step.change {
      :remove_seam(place) => <SpareSeam line={seam(mold.cake, mold.sections[place])}/>
      :turn(place) => {
        <g
          class="new-arrow"
          transform="{paths.moved_to(hub(mold, place))} {paths.turned_to(after.sections[place].pull)}"
        >
          <path class="line" d="M0,-52 V{-arrow_length}"/>
          <path class="tip" d={arrowhead}/>
        </g>
      }
      :move_up(place, to) => {
        <g class="new-place" transform={paths.moved_to(hub(mold, place))}>
          <rect class="tip" x="-125" y="-56" width="250" height="112" rx="56"/>
          <text y="24">"{place + 1} → {to + 1}"</text>
        </g>
      }
      :swing(place, _) | :move_seam(place) => {
        old_peg = toward(mold.sections[place].peg)
        <NewSeam line={seam(after.cake, after.sections[place])}/>
        <circle class="old-peg" cx={old_peg.x} cy={old_peg.y} r={peg_ring.radius}/>
      }
      :saw => <NewSeam line={seam(after.cake, after.sections[mold.sections.size])}/>
    }
  </g>
}

view NewSeam(line: Edge) {
  <path class="line new-seam" d={paths.lines([line])}/>
  for i, end in [line.from, line.to] key i {
    <path class="tip" transform={paths.moved_to(Vector.of(end))} d="M0,-40 L40,0 L0,40 L-40,0Z"/>
  }
}

view SpareSeam(line: Edge) {
  <path class="line spare-seam" d={paths.lines([line])}/>
  <g transform={paths.moved_to((Vector.of(line.from) + Vector.of(line.to)) * 0.5)}>
    <circle class="tip" r="56"/>
    <path class="minus" d="M-30,0 H30"/>
  </g>
}
