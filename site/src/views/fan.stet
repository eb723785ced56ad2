// A section's fan, which has a rib for each direction that its carved surface permits, and the
// arrow that shows which way it will be pulled.
import ../layout { arrow_length, fan_radius, hub }
import ../rules/mold { Mold }
import ../rules/opening { fan }
import ./paths

pub view Fan(mold: Mold, place: Int) {
  live section = mold.sections[place]
  live permitted = fan(mold, place)

  <g
    class="fan"
    data-wood={@section.wood}
    class.outside={not @permitted.has(@section.pull)}
    transform={paths.moved_to(hub(mold, place))}
  >
    <circle class="dial" class.shut={@permitted.is_empty()} r={fan_radius}/>
    for heading in @permitted {
      <path class="rib" class.odd={heading % 2 == 1} transform={paths.turned_to(heading)} d={rib}/>
    }
    <g class="arrow" transform={paths.turned_to(@section.pull)}>
      <path class="shaft" d="M0,0 V{20.0 - arrow_length}"/>
      <path class="head" transform="translate(0 {-arrow_length})" d="M0,-42 L38,30 L0,14 L-38,30Z"/>
    </g>
    <circle class="pivot" r="46"/>
    <text y="20">"{place + 1}"</text>
  </g>
}

// A rib that points up, and is just wide enough to meet its neighbors.
const rib = "M0,0 L-8,{-fan_radius} Q0,{-fan_radius - 9.0} 8,{-fan_radius}Z"
