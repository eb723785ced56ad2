// A section's fan, which has a rib for each direction that its carved surface permits, and the
// arrow that shows which way it will be pulled.
import ../layout { arrow_length, fan_radius, hub }
import ../rules/mold { Mold }
import ../rules/release { fan }
import ./handle_sizes { arrowhead_outline, pivot }
import ./paths

pub view Fan(mold: Mold, place: Int, is_chosen: Bool) {
  live section = mold.sections[place]
  live permitted = fan(mold, place)

  <g
    class="fan"
    data-wood={@section.wood}
    class.outside={not @permitted.has(@section.pull)}
    transform={paths.moved_to(hub(mold, place))}
  >
    if is_chosen { <circle class="dial" r={fan_radius}/> }
    if @permitted.is_empty() { <circle class="shut" r="84"/> }
    <path class="shaft" transform={paths.turned_to(@section.pull)} d="M0,0 V{-arrow_length}"/>
    for heading in @permitted {
      <path
        class="rib"
        class.odd={heading % 2 == 1}
        class.aimed={heading == @section.pull}
        transform={paths.turned_to(heading)}
        d={rib}
      />
    }
    <path
      class="arrow"
      transform={paths.turned_to(@section.pull)}
      d={arrowhead}
      stroke-width={arrowhead_outline}
    />
    <circle class="pivot" r={pivot.radius} stroke-width={pivot.outline}/>
    <text y="20">"{place + 1}"</text>
  </g>
}

// A rib that points up, and is just wide enough to meet its neighbors.
const rib = "M0,0 L-9.6,{-fan_radius} Q0,{-fan_radius - 9.0} 9.6,{-fan_radius}Z"

pub const arrowhead = "M0,{-arrow_length - 42.0} l38,72 l-38,-16 l-38,16Z"
