// What the page says about an opening.
import ./rules/fewest { is_unbeatable, spares_cake }
import ./rules/goal { Goal }
import ./rules/mold { Mold }
import ./rules/opening { Opening, Turn, jammed_in }
import ./rules/release { comes_out_whole }
import ./rules/stuck { seams_will_do, stuck_places }
import ./words { Standing, listed, section_name }

pub data Verdict { is_whole: Bool, title: Text, detail: Text }

// `is_confirmed` says whether a mold that meets the goal is known to come out whole.
pub fn judge(mold: Mold, opened: Opening, goal: Goal, is_confirmed: Bool) -> Verdict {
  claim result.is_whole == comes_out_whole(mold)

  // Nobody is asked to get down to a number that may be out of reach.
  claim if result.is_whole and not is_confirmed {
    (goal is :at_least(least) and mold.sections.size <= least)
      or result.detail == "That took {mold.sections.size} sections."
  }

  // A mold is only called perfect if it frees the cake, and no other does so with fewer sections.
  claim if result.title == "Perfect!" and is_unbeatable(goal.fewest_sections(), mold.cake) {
    result.is_whole and every other: Mold {
      if other.cake == mold.cake and spares_cake(other) {
        mold.sections.size <= other.sections.size
      }
    }
  }

  if comes_out_whole(mold) { return praise(mold.sections.size, goal, is_confirmed) }

  sentences = [tearing(mold, opened), jamming(mold, opened), remedy(mold, goal)].filter_map(
    sentence => sentence
  )
  is_torn = opened.turns.any(turn => not turn.tears.is_empty())
  Verdict {
    is_whole: false,
    title: if is_torn { "Torn!" } else { "Jammed!" },
    detail: sentences.join(" "),
  }
}

fn praise(count: Int, goal: Goal, is_confirmed: Bool) -> Verdict {
  if goal is :at_least(least) and count <= least {
    return Verdict {
      is_whole: true,
      title: "Perfect!",
      detail: "Unbroken, with {count} sections. No mold could do it with fewer.",
    }
  }

  took = "That took {count} sections."
  detail = match goal {
    :at_least(least) if is_confirmed => "{took} Can you get it down to {least}?"
    else => took
  }

  Verdict { is_whole: true, title: "Unbroken!", detail }
}

fn tearing(mold: Mold, opened: Opening) -> Text? {
  places = List
    .filled_by(opened.turns.size, place => place)
    .filter(place => not opened.turns[place].tears.is_empty())
  if places.is_empty() { return none }

  names = listed(places.map(place => section_name(mold, place)))
  has_sawn_hook = opened.turns.any(turn => turn.tears.any(tear => tear.face.kind == :sawn))
  aside = if has_sawn_hook { " A fan doesn't allow for a section's sawn sides." } else { "" }
  "{names} tore off {share(opened.share_lost())} the cake, with the edges marked in red.{aside}"
}

fn jamming(mold: Mold, opened: Opening) -> Text? {
  places = jammed_in(opened.turns)
  first = try places.first()
  jam = opened.turns[first].jam else panic("this section jammed")
  others = places[1..].map(place => section_name(mold, place))
  rest = if others.is_empty() { "" } else { " {listed(others)} jammed too." }
  "{section_name(mold, first)} ran into {section_name(mold, jam.against)}, which was still in place.{rest}"
}

// A hopeless cake has no remedy.
fn remedy(mold: Mold, goal: Goal) -> Text? {
  claim (result is none) == (goal is :hopeless(_))
  claim if result is some(text) {
    text.starts_with("Your seams will do.") == seams_will_do(mold)
  }

  if goal is :hopeless(_) { return none }
  if stuck_places(mold).is_empty() {
    "Your seams will do. Change the order or turn an arrow."
  } else {
    "No order or arrows will do. Change a seam."
  }
}

fn share(fraction: F64) -> Text {
  match (fraction * 100.0).round().to_int_clamped() {
    0 => "a crumb of"
    100 => "the whole of"
    percent => "{percent}% of"
  }
}

pub fn standing_after(turn: Turn) -> Standing {
  if turn.is_released { return :released }
  if turn.jam is not none {
    return if turn.tears.is_empty() { :jammed } else { :tore_and_jammed }
  }

  if turn.tears.is_empty() { :would_tear } else { :tore }
}
