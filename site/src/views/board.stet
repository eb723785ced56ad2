// The mold, seen from above.
import ../bench
import ./cake_art { CakeDefinition }
import ./fan { Fan }
import ./paths
import ./wood { Moon, WoodDefinitions, WoodSection }

pub view Board() {
  <svg
    id="board"
    class="board"
    viewBox={paths.view_box}
    role="group"
    aria-label="The mold for {bench.recipe.name}"
  >
    <defs>
      <WoodDefinitions/>
      <CakeDefinition recipe={bench.recipe}/>
    </defs>
    <Moon/>
    <use href="#cake"/>
    for place, section in bench.mold.sections key section.wood {
      <WoodSection mold={bench.mold} place={place}/>
    }
    for place, section in bench.mold.sections key section.wood {
      <Fan mold={bench.mold} place={place}/>
    }
  </svg>
}
