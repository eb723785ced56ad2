// Buttons for the chosen section. They do all that the pointer can, a step at a time.
import icons { Icon }
import ../bench
import ../rules/compass
import ../rules/mold { Mold }
import ../rules/sawing
import ../words

pub view Tools() {
  (mold, place) = (bench.mold, bench.chosen)
  section = mold.sections[place]

  <div class="tools" role="group" aria-label="Chosen section">
    <div class="heading">
      <h3>{words.wood_name(section.wood)}</h3>
      <Tool label="Split" leads_to={sawing.halve(mold, place)}>"Split"</Tool>
      <Tool label="Remove seam" leads_to={sawing.join(mold, place)}>"Remove seam"</Tool>
    </div>
    <Stepper
      title="Pull {words.degrees(section.pull)}"
      verb="Turn the arrow"
      back={sawing.aim(mold, place, compass.turned(section.pull, -1))}
      onward={sawing.aim(mold, place, compass.turned(section.pull, 1))}
    />
    <Stepper
      title="Seam at cake"
      verb="Slide the seam"
      back={sawing.slide_onward(mold, place, -1)}
      onward={sawing.slide_onward(mold, place, 1)}
    />
    <Stepper
      title="Seam at rim"
      verb="Swing the seam"
      back={sawing.swing(mold, place, compass.turned(section.peg, -1))}
      onward={sawing.swing(mold, place, compass.turned(section.peg, 1))}
    />
  </div>
}

view Stepper(title: Str, verb: Str, back: Mold?, onward: Mold?) {
  <div class="stepper">
    <small>{title}</small>
    <Tool label="{verb} counterclockwise" leads_to={back}><Icon name={icons.rotate_ccw}/></Tool>
    <Tool label="{verb} clockwise" leads_to={onward}><Icon name={icons.rotate_cw}/></Tool>
  </div>
}

// It's disabled if the change that it stands for can't be made.
view Tool(label: Str, leads_to: Mold?, children: view()) {
  <button
    class="small"
    aria-label={label}
    disabled={leads_to is none}
    on.click={if leads_to is some(mold) { bench.change_to(mold) }}
  >
    children()
  </button>
}
