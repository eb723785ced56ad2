// The one step that "What next?" offers for a mold.
import ./compass { heading_count, turned }
import ./loosening { loosen }
import ./mold { Mold }
import ./opening { outcome }
import ./sawing
import ./stuck { next_to_go, stuck_places }

// What a step does. `place` is that of the section that it changes.
pub type Change =
  | remove_seam(place: Int)
  | turn(place: Int)
  | move_up(place: Int, to: Int)
  | swing(place: Int, pegs: Int)  // It's clockwise if `pegs` is positive.
  | move_seam(place: Int)
  | saw

pub data Step { change: Change, leads_to: Mold }

// What there is to say of one mold.
pub type Answer {
  pub readonly mold: Mold,
  pub readonly is_whole: Bool,
  pub readonly stuck: List<Int>,
  pub readonly step: Step?,
}

pub fn Answer.new(mold: Mold) -> Answer {
  stuck = stuck_places(mold)
  failing = first_to_fail(mold)
  step = match failing {
    none => spare_seam(mold)
    some(place) if stuck.is_empty() => some(rearrangement(mold, place))
    some(_) => smallest_swing(mold) else loosening_step(mold)
  }

  Answer { mold: copy mold, is_whole: failing is none, stuck, step }
}

// The place of the earliest section that doesn't release.
fn first_to_fail(mold: Mold) -> Int? {
  for place in 0..mold.sections.size {
    if not outcome(mold, place).is_released() { return place }
  }

  none
}

fn spare_seam(mold: Mold) -> Step? {
  for place in 0..mold.sections.size {
    joined = sawing.join(mold, place) else continue
    if stuck_places(joined).is_empty() {
      return Step { change: :remove_seam(place), leads_to: joined }
    }
  }

  none
}

// A turn or a move, toward getting a section released at this place.
fn rearrangement(mold: Mold, place: Int) -> Step {
  (next, heading) = next_to_go(mold, place) else panic("nothing is stuck")
  if next == place {
    Step { change: :turn(place), leads_to: sawing.aim(mold, place, heading) }
  } else {
    Step { change: :move_up(next, place), leads_to: sawing.reorder(mold, next, place) }
  }
}

fn smallest_swing(mold: Mold) -> Step? {
  for size in 1..=heading_count / 2 {
    for place, section in mold.sections {
      for pegs in [size, -size] {
        swung = sawing.swing(mold, place, turned(section.peg, pegs)) else continue
        if stuck_places(swung).is_empty() {
          return Step { change: :swing(place, pegs), leads_to: swung }
        }
      }
    }
  }

  none
}

fn loosening_step(mold: Mold) -> Step? {
  recut = try loosen(mold)
  is_new = recut.place == mold.sections.size
  Step { change: if is_new { :saw } else { :move_seam(recut.place) }, leads_to: recut.mold }
}
