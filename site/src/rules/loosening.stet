// Searches for one moved or new seam that leaves fewer of the cake's edges in stuck sections.
import ./compass { nearest_first }
import ./fewest { Survey }
import ./mold { Mold }
import ./sawing
import ./stuck { edges_stuck, stuck_edge_count, stuck_places }

// A mold in which the seam at `place` has been moved or sawn.
pub data Recut { mold: Mold, place: Int }

// It gives the best that it finds. It's none if it finds nothing, though a seam that was moved past
// its neighbors might have helped.
pub fn loosen(mold: Mold) -> Recut? {
  claim if result is some(found) { edges_stuck(found.mold) < edges_stuck(mold) }

  survey = Survey(mold.cake)
  ranked = recuts(mold)
    .map(recut => (gripped_edge_count(recut.mold, survey), recut))
    .sorted_by(((gripped, _)) => gripped)

  var best: Recut? = none, fewest = stuck_edge_count(mold)
  for (gripped, recut) in ranked {
    invariant fewest <= edges_stuck(mold)

    for peg in nearest_first(recut.mold.sections[recut.place].peg) {
      if gripped >= fewest { return best }
      swung = sawing.swing(recut.mold, recut.place, peg) else continue
      count = stuck_edge_count(swung)
      if count < fewest {
        best = Recut { mold: swung, place: recut.place }
        fewest = count
      }
    }
  }

  best
}

// Each seam at each corner that it can slide to, and then a new seam at each corner. The moves come
// first, so that they win a tie. Only a seam that's in or beside a stuck section can help.
fn recuts(mold: Mold) -> List<Recut> {
  (count, stuck) = (mold.cake.edges.size, stuck_places(mold).flat_map(place => mold.carved(place)))
  var found = List<Recut>()
  for place, section in mold.sections {
    if not (stuck.has(section.corner) or stuck.has((section.corner - 1).floor_mod(count))) {
      continue
    }

    for slid in [copy mold] + slides(mold, place, 1) + slides(mold, place, -1) {
      found.push(Recut { mold: slid, place })
    }
  }

  for corner in stuck {
    sawn = sawing.saw(mold, corner) else continue
    found.push(Recut { mold: sawn, place: mold.sections.size })
  }

  found
}

// A seam slides as far as its neighbor. A lone one would go round for ever, and free nothing.
fn slides(mold: Mold, place: Int, step: Int) -> List<Mold> {
  if mold.sections.size == 1 { return [] }
  slid = sawing.slide_onward(mold, place, step) else return []
  [slid] + slides(slid, place, step)
}

// The edges of the sections that grip the cake, which are stuck wherever the seams meet the rim.
fn gripped_edge_count(mold: Mold, survey: Survey) -> Int {
  List
    .filled_by(mold.sections.size, place => mold.carved(place))
    .filter(edges => survey.shared_ways_out(edges).is_empty())
    .sum(edges => edges.size)
}
