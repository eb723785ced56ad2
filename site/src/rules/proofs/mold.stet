// Why changing a mold's order or its arrows always gives another mold.
part of mold

pub proof fn woods_differ(mold: Mold, a: Int, b: Int) {
  require 0 <= a < mold.sections.size, 0 <= b < mold.sections.size
  claim (mold.sections[a].wood == mold.sections[b].wood) == (a == b)
}

spec fn keep_apart(a: Section, b: Section, cake: Cake) -> Bool {
  a.wood != b.wood and a.corner != b.corner and not seam(cake, a).touches(seam(cake, b))
}

proof fn pair_is_sound(mold: Mold, a: Int, b: Int) {
  require 0 <= a < mold.sections.size, 0 <= b < mold.sections.size, a != b
  claim keep_apart(mold.sections[a], mold.sections[b], mold.cake)

  touching_is_mutual(seam(mold.cake, mold.sections[a]), seam(mold.cake, mold.sections[b]))
}

proof fn touching_is_mutual(a: Edge, b: Edge) { claim a.touches(b) == b.touches(a) }

// A mold's seams are as sound in any other order, and with any other arrows. `origins` has the
// place that each section came from.
pub proof fn order_and_arrows_are_free(mold: Mold, sections: [Section], origins: [Int]) {
  require sections.size == mold.sections.size, origins.size == sections.size
  require every i, origin in origins {
    0 <= origin < sections.size
      and sections[i] == Section { ..mold.sections[origin], pull: sections[i].pull }
  }

  require every later in 0..origins.size {
    every earlier in 0..later { origins[earlier] != origins[later] }
  }

  claim are_distinct(sections, mold.cake.edges.size) and are_seams_clear(mold.cake, sections)

  prove every i, section in sections {
    0 <= section.corner < mold.cake.edges.size
      and misses_cake(mold.cake, section.corner, seam(mold.cake, section))
  } by {
    prove seam(mold.cake, section) == seam(mold.cake, mold.sections[origins[i]])
  }

  prove every later in 0..sections.size {
    every earlier in 0..later { keep_apart(sections[earlier], sections[later], mold.cake) }
  } by {
    pair_is_sound(mold, origins[earlier], origins[later])
  }
}
