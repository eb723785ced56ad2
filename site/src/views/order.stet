// The sections, in the order that they'll come away.
import extra/sortable { Sortable }
import ../bench
import ../coach
import ../rules/sawing
import ../trial
import ../verdict
import ../words

pub view Order() {
  <div class="order">
    <h3>"Opening order"</h3>
    <Sortable
      items={bench.mold.sections}
      id={section => section.wood}
      name={section => words.wood_name(section.wood)}
      label="Opening order"
      on.move={bench.change_to(sawing.reorder(bench.mold, value.from.index, value.to.index))}
    >
      view row(section) {
        if bench.mold.place_of(section.wood) is some(place) { <Row place={place}/> }
      }
    </Sortable>
  </div>
}

view Row(place: Int) {
  section = bench.mold.sections.get(place) else return
  standing = standing_of(place)

  <button
    class="plain section"
    aria-pressed={place == bench.chosen}
    data-wood={section.wood}
    on.click={bench.choose(place)}
  >
    <span class="place">{place + 1}</span>
    " "
    <span class="name">{words.wood_name(section.wood)}</span>
    " "
    if coach.answer is some(answer) and answer.stuck.has(place) {
      <span class="stuck">"stuck"</span> " "
    }
    <span class="standing" data-tone={standing.tone}>{standing.label}</span>
  </button>
}

// During an opening, a row gives nothing away until its section has been pulled.
fn standing_of(place: Int) -> words.Standing {
  shown = if trial.is_open { trial.current } else { trial.finished }
  tried = shown else return words.standing_by_fan(bench.mold, place)
  if trial.time <= F64(place) { return :waiting }
  if trial.time < F64(place + 1) { return :moving }
  verdict.standing_after(tried.opening.turns[place])
}
