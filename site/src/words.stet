// How the page puts things.
import ./rules/compass { Heading, degrees_apart }
import ./rules/goal { Hopelessness }
import ./rules/mold { Mold, Wood }
import ./rules/release { fan }
import ./rules/steps { Answer, Step }
import ./rules/stuck { seams_will_do }

pub fn wood_name(wood: Wood) -> Text { wood.name[..1].upper_ascii() + wood.name[1..] }

pub fn section_name(mold: Mold, place: Int) -> Text { wood_name(mold.sections[place].wood) }

pub fn sections(count: Int) -> Text { count.with_noun("section") }

pub fn degrees(heading: Heading) -> Text { "{heading * degrees_apart}°" }

pub fn listed(names: [Text]) -> Text {
  last = names.size - 1
  if last == 0 { names[0] } else { "{names[..last].join(", ")} and {names[last]}" }
}

pub type Tone = plain | good | caution | bad

// How a section stands, for its row in the list.
pub table Standing | label: Str                | tone: Tone {
  shut             | "no way out"              | :bad
  outside          | "aimed outside its fan"   | :bad
  inside           | "aimed within its fan"    | :good
  waiting          | "still in place"          | :plain
  moving           | "being pulled"            | :plain
  released         | "came away clean"         | :good
  tore             | "tore the cake"           | :bad
  would_tear       | "would tear a whole cake" | :bad
  jammed           | "jammed"                  | :bad
  tore_and_jammed  | "tore, then jammed"       | :bad
}

pub fn standing_by_fan(mold: Mold, place: Int) -> Standing {
  permitted = fan(mold, place)
  if permitted.is_empty() { return :shut }
  if permitted.has(mold.sections[place].pull) { :inside } else { :outside }
}

// The next thing to do with a mold that hasn't been tried.
pub fn advice(mold: Mold) -> Text {
  if mold.sections.size == 1 { return "Tap a corner of the cake to saw the wood there." }

  standings = List.filled_by(mold.sections.size, place => standing_by_fan(mold, place))
  if standings.find(:shut) is some(place) {
    return "{section_name(mold, place)} grips the cake whichever way it's pulled. Slide a seam along the cake, or saw another, until its fan opens."
  }

  if standings.find(:outside) is some(place) {
    return "Drag {section_name(mold, place)}'s arrow into its fan."
  }

  "Every arrow is in its fan. Check that nothing else is in the way, and open the mold."
}

pub fn why_hopeless(reason: Hopelessness) -> Text {
  match reason {
    :trapped => "No mold can free this cake. Some of the wood has no straight way out."
    :too_many(count) =>
      "This cake needs {count} sections or more, and a mold can have only {Wood.all.size}."
  }
}

// What "What next?" says.
pub fn reply(answer: Answer) -> Text {
  claim if result.starts_with("Your seams will do.") { seams_will_do(answer.mold) }

  told = answer.step.map(step => instruction(answer.mold, step))
  if answer.is_whole { return told else "This mold works. Open it." }

  names = answer.stuck.map(place => section_name(answer.mold, place))
  ending = told else "No small change turned up."
  if names.is_empty() { return "Your seams will do. {ending}" }
  "No order or arrows can release {listed(names)}. {ending}"
}

fn instruction(mold: Mold, step: Step) -> Text {
  match step.change {
    :remove_seam(place) => "This mold works, but {section_name(mold, place)}'s seam can go."
    :turn(place) =>
      "Turn {section_name(mold, place)} to {degrees(step.leads_to.sections[place].pull)}."
    :move_up(place, to) => "Move {section_name(mold, place)} to place {to + 1}."
    :swing(place, pegs) => {
      way = if pegs > 0 { "clockwise" } else { "counterclockwise" }
      "Swing {section_name(mold, place)}'s seam {pegs.abs() * degrees_apart}° {way}."
    }
    :move_seam(place) => "Move {section_name(mold, place)}'s seam as marked."
    :saw => "Saw the marked seam."
  }
}
