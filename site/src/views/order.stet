// The sections, in the order that they'll come away.
import extra/sortable { Sortable }
import ../bench
import ../rules/sawing
import ../words

pub view Order() {
  <div class="order">
    <h3>"Opening order"</h3>
    <Sortable
      items={bench.mold.sections}
      id={section => section.wood}
      name={section => words.wood_name(section.wood)}
      label="Opening order"
      on.move={bench.change_to(sawing.reorder(bench.mold, value.from.index, value.to.index))}
    >
      view row(section) {
        if bench.mold.place_of(section.wood) is some(place) { <Row place={place}/> }
      }
    </Sortable>
  </div>
}

view Row(place: Int) {
  section = bench.mold.sections.get(place) else return
  standing = words.standing_by_fan(bench.mold, place)

  <button
    class="plain section"
    aria-pressed={place == bench.chosen}
    data-wood={section.wood}
    on.click={bench.choose(place)}
  >
    <span class="place">{place + 1}</span>
    " "
    <span class="name">{words.wood_name(section.wood)}</span>
    " "
    <span class="standing" class.trouble={standing.is_trouble}>{standing.label}</span>
  </button>
}
