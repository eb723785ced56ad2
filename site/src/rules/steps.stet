// The one step that "What next?" offers for a mold.
import ./compass { Heading, heading_count, turned }
import ./loosening { loosen }
import ./mold { Mold }
import ./proofs/rearranging {
  aiming_releases, can_leave, is_held, moving_up_helps, no_edge_is_stuck_if_seams_do,
}
import ./release { clears_everything, comes_out_whole, fails_first, first_to_fail, releases_first }
import ./sawing
import ./stuck {
  edges_stuck, has_same_seams, is_stuck, lists_the_stuck, next_to_go, places_from, seams_will_do,
  stuck_places,
}

part proofs/steps

// What a step does. `place` is that of the section that it changes.
pub type Change =
  | remove_seam(place: Int)
  | turn(place: Int)
  | move_up(place: Int, to: Int)
  | swing(place: Int, pegs: Int)  // It's clockwise if `pegs` is positive.
  | move_seam(place: Int)
  | saw

pub data Step { change: Change, leads_to: Mold }

// What there is to say of one mold.
pub type Answer {
  pub readonly mold: Mold,
  pub readonly is_whole: Bool,
  pub readonly stuck: List<Int>,
  pub readonly step: Step?,
}
  claim @is_whole == comes_out_whole(@mold)
  claim lists_the_stuck(@stuck, @mold)
  claim @stuck.is_empty() == seams_will_do(@mold)
  claim if @step is some(step) { work_left(step.leads_to) < work_left(@mold) }

  // If the seams will do, they go on doing so, and the steps only end at a whole cake.
  claim if seams_will_do(@mold) {
    if @step is some(step) { seams_will_do(step.leads_to) } else { @is_whole }
  }

// The edges that are stuck, the sections, those from the first that doesn't release, and 1 if no
// turn would release that one. Each step lowers one of these, and raises none that comes before it.
pub spec fn work_left(mold: Mold) -> (Int, Int, Int, Int) {
  (edges, count) = (edges_stuck(mold), mold.sections.size)
  place = released_count(mold, count)
  if place == count { return (edges, count, 0, 0) }
  (edges, count, count - place, if is_held(mold, place, places_from(mold, place)) { 1 } else { 0 })
}

// How many of the first few sections release, before one doesn't.
pub spec fn released_count(mold: Mold, among: Int) -> Int {
  require 0 <= among <= mold.sections.size
  decreases among
  claim 0 <= result <= among and releases_first(mold, result)
  claim result == among or not clears_everything(mold, result)

  if among == 0 { return 0 }
  before = released_count(mold, among - 1)
  if before == among - 1 and clears_everything(mold, before) { among } else { before }
}

// However many steps are taken, they never lead back to the mold that they began with.
pub proof fn never_goes_in_circles(answers: [Answer]) {
  require answers.size > 1
  require every i in 1..answers.size { answers[i - 1].step?.leads_to == answers[i].mold }
  claim answers[answers.size - 1].mold != answers[0].mold

  work_only_falls(answers, answers.size - 1)
}

pub fn Answer.new(mold: Mold) -> Answer {
  claim result.mold == mold

  stuck = stuck_places(mold)
  failing = first_to_fail(mold)
  step = match failing {
    none => spare_seam(mold)
    some(place) if stuck.is_empty() => some(rearrangement(mold, place))
    some(_) => smallest_swing(mold) else loosening_step(mold)
  }

  proof no_edge_is_stuck_if_seams_do(step?.leads_to else mold)
  prove if not stuck.is_empty() {
    stuck.has(stuck[0]) and is_stuck(mold.sections[stuck[0]].wood, mold)
  }

  Answer { mold: copy mold, is_whole: failing is none, stuck, step }
}

fn spare_seam(mold: Mold) -> Step? {
  claim if result is some(step) {
    seams_will_do(step.leads_to) and step.leads_to.sections.size < mold.sections.size
  }

  for place in 0..mold.sections.size {
    joined = sawing.join(mold, place) else continue
    if stuck_places(joined).is_empty() {
      return Step { change: :remove_seam(place), leads_to: joined }
    }
  }

  none
}

// A turn or a move, toward getting a section released at this place.
fn rearrangement(mold: Mold, place: Int) -> Step {
  proved require fails_first(mold, place), seams_will_do(mold)
  claim seams_will_do(result.leads_to) and work_left(result.leads_to) < work_left(mold)

  (next, heading) = next_to_go(mold, place) else panic("nothing is stuck")
  if next == place {
    proof turning_is_progress(mold, place, heading)
    Step { change: :turn(place), leads_to: sawing.aim(mold, place, heading) }
  } else {
    proof moving_up_is_progress(mold, next, place, heading)
    Step { change: :move_up(next, place), leads_to: sawing.reorder(mold, next, place) }
  }
}

fn smallest_swing(mold: Mold) -> Step? {
  claim if result is some(step) { seams_will_do(step.leads_to) }

  for size in 1..=heading_count / 2 {
    for place, section in mold.sections {
      for pegs in [size, -size] {
        swung = sawing.swing(mold, place, turned(section.peg, pegs)) else continue
        if stuck_places(swung).is_empty() {
          return Step { change: :swing(place, pegs), leads_to: swung }
        }
      }
    }
  }

  none
}

fn loosening_step(mold: Mold) -> Step? {
  recut = try loosen(mold)
  is_new = recut.place == mold.sections.size
  Step { change: if is_new { :saw } else { :move_seam(recut.place) }, leads_to: recut.mold }
}
