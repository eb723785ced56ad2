// Why the nearest of the listed contacts is the first wood that a section meets.
part of jam

proof fn clearing_goes_by_edges(mold: Mold, place: Int, other: Int) {
  require 0 <= place < mold.sections.size, 0 <= other < mold.sections.size
  claim clears(mold, place, mold.outline(other)) == every face in mold.outline(place) {
    every obstacle in mold.outline(other) { not runs_into(face, obstacle, mold.direction(place)) }
  }
}

spec fn is_listed(jams: [Jam], face: Edge, obstacle: Edge, direction: Point) -> Bool {
  any jam in jams { is_clear_for(face, obstacle, direction, jam.distance) }
}

spec fn lists_all(jams: [Jam], faces: [Edge], obstacles: [Edge], direction: Point) -> Bool {
  every face in faces {
    every obstacle in obstacles {
      if runs_into(face, obstacle, direction) { is_listed(jams, face, obstacle, direction) }
    }
  }
}

proof fn nearest_is_clear(
  jams: [Jam],
  first: Jam,
  faces: [Edge],
  obstacles: [Edge],
  direction: Point,
) {
  require lists_all(jams, faces, obstacles, direction)
  require every jam in jams { first.distance.is_at_most(jam.distance) }
  claim every face in faces {
    every obstacle in obstacles {
      if runs_into(face, obstacle, direction) {
        is_clear_for(face, obstacle, direction, first.distance)
      }
    }
  }
}
