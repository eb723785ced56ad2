// The mold, seen from above.
import ../bench
import ../layout { pointed_at }
import ./cake_art { CakeDefinition }
import ./fan { Fan }
import ./handles { Handles, Pathway }
import ./paths
import ./wood { Moon, WoodDefinitions, WoodSection }

pub view Board() {
  <svg
    id="board"
    class="board"
    class.over-handle={bench.hovered is not none}
    viewBox={paths.view_box}
    role="group"
    aria-label="The mold for {bench.recipe.name}"
    on.pointerdown={if event.button == 0 { bench.press(pointed_at(event), event.id) }}
    on.pointermove={
      bench.drag(pointed_at(event), event.id)
      if not event.touch { bench.hover(pointed_at(event)) }
    }
    on.pointerup={bench.let_go(event.id)}
    on.pointercancel={bench.cancel_gesture()}
    on.pointerleave={bench.hover(none)}
  >
    <defs>
      <WoodDefinitions/>
      <CakeDefinition recipe={bench.recipe}/>
    </defs>
    <Moon/>
    <ClosedMold/>
  </svg>
}

view ClosedMold() {
  <use href="#cake"/>
  for place, section in bench.mold.sections key section.wood {
    <WoodSection mold={bench.mold} place={place}/>
  }
  if bench.mold.sections.size > 1 { <Pathway mold={bench.mold} place={bench.chosen}/> }
  for place, section in bench.mold.sections key section.wood {
    <Fan mold={bench.mold} place={place}/>
  }
  <Handles mold={bench.mold} hovered={bench.hovered}/>
}
