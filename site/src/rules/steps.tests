// The steps, against a slow model that goes by the words of the rules. It judges only by `outcome`,
// and by `stuck_places`, which has a model of its own.
import ./release { outcome }
import ./shapes { random_aim, random_crescent, random_mold }
import ./stuck { stuck_edge_count }

fn releases(mold: Mold, place: Int) -> Bool { outcome(mold, place).is_released() }

fn all_release(mold: Mold) -> Bool { mold.sections.size.all_below(place => releases(mold, place)) }

fn is_free(mold: Mold?) -> Bool { mold is some(it) and stuck_places(it).is_empty() }

// From 175° counterclockwise to 180° clockwise.
const every_turn = List.filled_by(72, i => i - 35)

fn freeing_aims(mold: Mold, place: Int) -> List<Mold> {
  every_turn
    .sorted_by(steps => (steps.abs(), steps < 0))
    .map(steps => sawing.aim(mold, place, turned(mold.sections[place].pull, steps)))
    .filter(aimed => releases(aimed, place))
}

// It's none where the rules name no one step.
fn model_step(mold: Mold) -> Step? {
  places = List.filled_by(mold.sections.size, place => place)
  if all_release(mold) {
    spare = try places.first_where(place => is_free(sawing.join(mold, place)))
    return Step { change: :remove_seam(spare), leads_to: try sawing.join(mold, spare) }
  }

  if is_free(mold) {
    failing = try places.first_where(place => not releases(mold, place))
    if freeing_aims(mold, failing).first() is some(aimed) {
      return Step { change: :turn(failing), leads_to: aimed }
    }

    later = try places.first_where(place => {
      place > failing and not freeing_aims(sawing.reorder(mold, place, failing), failing).is_empty()
    })

    return Step { change: :move_up(later, failing), leads_to: sawing.reorder(mold, later, failing) }
  }

  (earliest, least) = try places
    .flat_map(place => every_turn.map(pegs => (place, pegs)))
    .filter(((place, pegs)) => is_free(swung_by(mold, place, pegs)))
    .min_by(((place, pegs)) => (pegs.abs(), place, pegs < 0))
  Step { change: :swing(earliest, least), leads_to: try swung_by(mold, earliest, least) }
}

fn swung_by(mold: Mold, place: Int, pegs: Int) -> Mold? {
  sawing.swing(mold, place, turned(mold.sections[place].peg, pegs))
}

fn seams(mold: Mold) -> List<(Int, Int, Int)> {
  mold.sections.map(section => (Int(section.wood), section.corner, section.peg))
}

fn is_one_recut(mold: Mold, step: Step) -> Bool {
  (before, after) = (seams(mold), seams(step.leads_to))
  match step.change {
    :saw => after.size == before.size + 1 and after[..before.size] == before
    :move_seam(place) => after == before[..place] + [after[place]] + before[place + 1..]
    else => false
  }
}

// Takes every step, and gives the kinds that there were.
fn follow(take mold: Mold) -> List<Change> {
  var seen = List<Mold>(), changes = List<Change>()
  loop {
    expect not seen.has(mold)
    seen.push(mold)

    answer = Answer(mold)
    expect answer.is_whole == all_release(mold) and answer.stuck == stuck_places(mold)
    if model_step(mold) is some(named) {
      expect answer.step == named
    } else if answer.step is some(step) {
      expect is_one_recut(mold, step) and stuck_edge_count(step.leads_to) < stuck_edge_count(mold)
    }

    step = answer.step else break
    changes.push(step.change)
    mold = step.leads_to
  }

  // Once the seams will do, the steps only end at a cake that comes out whole.
  expect all_release(mold) == seen.any(it => is_free(it))
  changes
}

test "each step is the one that the rules name, and no mold comes round twice" (seed: u32) {
  set_time_limit(120s)
  _ = follow(random_aim(random_mold(seed), seed))
}

test "so it is for crescents, which often can't be freed" {
  _ = follow(sawing.solid(random_crescent(u32(each(0..10)))))
}

test "random molds call for every kind of step" {
  changes = List.filled_by(40, seed => u32(seed)).flat_map(seed => follow(random_mold(seed)))
  expect changes.any(it => it is :remove_seam(_)) and changes.any(it => it is :turn(_))
  expect changes.any(it => it is :move_up(_, _)) and changes.any(it => it is :swing(_, _))
  expect changes.any(it => it is :move_seam(_)) and changes.has(:saw)
}
