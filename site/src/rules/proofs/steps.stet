// Why a turn or a move always leaves less work to do.
part of steps

proof fn seams_still_do(mold: Mold, changed: Mold) {
  require has_same_seams(mold, changed), seams_will_do(mold)
  claim seams_will_do(changed) and edges_stuck(changed) == edges_stuck(mold)

  prove every other: Mold {
    if has_same_seams(mold, other) { has_same_seams(changed, other) }
  }

  no_edge_is_stuck_if_seams_do(mold)
  no_edge_is_stuck_if_seams_do(changed)
}

proof fn turning_is_progress(mold: Mold, place: Int, heading: Heading) {
  require fails_first(mold, place), seams_will_do(mold)
  require can_leave(mold, place, heading, places_from(mold, place))

  spec aimed = sawing.aim(mold, place, heading)
  claim seams_will_do(aimed) and work_left(aimed) < work_left(mold)

  aiming_releases(mold, place, heading)
  seams_still_do(mold, aimed)

  // One more section releases than before.
  prove released_count(mold, mold.sections.size) == place
    and released_count(aimed, aimed.sections.size) > place
}

proof fn moving_up_is_progress(mold: Mold, from: Int, to: Int, heading: Heading) {
  require fails_first(mold, to), to <= from, seams_will_do(mold)
  require is_held(mold, to, places_from(mold, to)),
    can_leave(mold, from, heading, places_from(mold, to))

  spec moved = sawing.reorder(mold, from, to)
  claim seams_will_do(moved) and work_left(moved) < work_left(mold)

  moving_up_helps(mold, from, to, heading)
  seams_still_do(mold, moved)
  prove released_count(mold, mold.sections.size) == to
  prove released_count(moved, moved.sections.size) >= to
  prove not is_held(moved, to, places_from(moved, to))
}

proof fn work_only_falls(answers: [Answer], last: Int) {
  require 0 < last < answers.size
  require every i in 1..answers.size { answers[i - 1].step?.leads_to == answers[i].mold }
  decreases last
  claim work_left(answers[last].mold) < work_left(answers[0].mold)

  if last > 1 { work_only_falls(answers, last - 1) }
}
