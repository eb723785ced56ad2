// The fewest sections that a cake could possibly need. This ignores the seams and the order, so no
// mold can do better, though a cake that a player draws may need more.
import ./cake { Cake }
import ./compass { Heading }
import ./geometry { steps_around }
import ./mold { Mold, Section }
import ./proofs/seams { stepped }
import ./release { clears }
import ./ways_out { clearing_takes_a_way_out, is_way_out, ways_out_from }

part proofs/fewest

pub type Survey {
  pub readonly cake: Cake,
  // For each edge, the headings along which the wood against it would get clear of the cake.
  ways_out: List<List<Heading>>,
  // For each corner, the most edges that a section starting there could have.
  reach: List<Int>,
}
  claim @reach.size == @cake.edges.size
  claim every corner, length in @reach { length >= 0 and is_out_of_reach(length, corner, @cake) }

// No one heading suits all the edges from a corner up to the one that's this many steps on.
spec fn is_out_of_reach(steps: Int, corner: Int, cake: Cake) -> Bool {
  require 0 <= corner < cake.edges.size

  steps >= cake.edges.size or every heading: Heading {
    any step in 0..=steps {
      not is_way_out(heading, cake.edges[stepped(corner, step, cake.edges.size)], cake)
    }
  }
}

// No section runs into the cake. The mold may still jam.
pub spec fn spares_cake(mold: Mold) -> Bool {
  every place in 0..mold.sections.size { clears(mold, place, mold.cake.edges) }
}

// No mold frees the cake with fewer sections than the goal, and if there's no goal, none frees it
// at all.
pub spec fn is_unbeatable(goal: Int?, cake: Cake) -> Bool {
  every mold: Mold {
    if mold.cake == cake and spares_cake(mold) {
      goal is some(count) and count <= mold.sections.size
    }
  }
}

pub fn Survey.new(cake: Cake) -> Survey {
  claim result.cake == cake

  ways_out = cake.edges.map(edge => ways_out_from(edge, cake))
  reach = List.filled_by(ways_out.size, corner => reach_from(corner, ways_out))
  prove every corner, length in reach { is_out_of_reach(length, corner, cake) } by {
    prove length == reach_from(corner, ways_out)
  }

  Survey { cake: copy cake, ways_out, reach }
}

fn reach_from(corner: Int, ways_out: [List<Heading>]) -> Int {
  require 0 <= corner < ways_out.size
  claim 0 <= result <= ways_out.size
  claim result == ways_out.size or every heading: Heading {
    any step in 0..=result {
      not ways_out[stepped(corner, step, ways_out.size)].has(heading)
    }
  }

  var shared = copy ways_out[corner]
  for span in 0..ways_out.size {
    invariant every heading: Heading {
      shared.has(heading) or any step in 0..max(span, 1) {
        not ways_out[stepped(corner, step, ways_out.size)].has(heading)
      }
    }

    prove (corner + span) % ways_out.size == stepped(corner, span, ways_out.size)
    shared.retain(heading => ways_out[(corner + span) % ways_out.size].has(heading))
    if shared.is_empty() { return span }
  }

  ways_out.size
}

// The edges that no wood can get away from, in any direction.
pub fn Survey.trapped_edges(self) -> List<Int> {
  // Whichever section has such an edge tears the cake, in any mold.
  claim every mold: Mold {
    every place in 0..mold.sections.size {
      every edge in result {
        if mold.cake == @cake and mold.carved(place).has(edge) {
          not clears(mold, place, mold.cake.edges)
        }
      }
    }
  } by {
    if clears(mold, place, mold.cake.edges) { reach_gets_to_next_seam(self, mold, place, edge) }
  }

  List.filled_by(@reach.size, edge => edge).filter(edge => @reach[edge] == 0)
}

// It's none if an edge is trapped.
pub fn Survey.fewest_sections(self) -> Int? {
  claim is_unbeatable(result, @cake)

  prove every mold: Mold {
    if mold.cake == @cake and spares_cake(mold) {
      (every length in @reach { length > 0 })
        and strides(@reach, mold.sections[0].corner, 0, @reach.size) <= mold.sections.size
    }
  } by {
    no_mold_takes_fewer(self, mold)
  }

  if @reach.has(0) { return none }
  counts = List.filled_by(@reach.size, corner => @sections_to_cover(corner, @reach.size))
  prove every mold: Mold {
    if mold.cake == @cake and spares_cake(mold) {
      counts[mold.sections[0].corner] <= mold.sections.size
    }
  }

  counts.min()
}

// How many sections it takes to cover this many edges from a corner. Making each as long as it can
// be is never worse than stopping short.
pub fn Survey.sections_to_cover(self, corner: Int, edge_count: Int) -> Int {
  require not @reach.has(0), corner >= 0
  claim result == strides(@reach, corner, 0, edge_count)

  var covered = 0, count = 0
  while covered < edge_count {
    invariant count + strides(@reach, corner, covered, edge_count)
      == strides(@reach, corner, 0, edge_count)

    covered += @reach_of(corner + covered)
    count += 1
  }

  count
}

pub fn Survey.reach_of(self, corner: Int) -> Int { @reach[corner % @reach.size] }

pub fn Survey.shared_ways_out(self, edges: [Int]) -> List<Heading> {
  @ways_out[edges[0]].filter(heading => edges.all(edge => @ways_out[edge].has(heading)))
}
