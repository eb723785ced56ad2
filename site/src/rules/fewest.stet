// The fewest sections that a cake could possibly need. This ignores the seams and the order, so no
// mold can do better, though a cake that a player draws may need more.
import ./cake { Cake }
import ./compass { Heading, heading_count, toward }
import ./geometry { Edge, Point }
import ./sweep { lane, leads, strikes }

pub type Survey {
  // For each edge, the headings along which the wood against it would get clear of the cake.
  ways_out: List<List<Heading>>,
  // For each corner, the most edges that a section starting there could have.
  reach: List<Int>,
}

pub fn Survey.new(cake: Cake) -> Survey {
  ways_out = cake.edges.map(edge => ways_out_from(edge, cake))
  Survey { ways_out, reach: List.filled_by(ways_out.size, corner => reach_from(corner, ways_out)) }
}

fn ways_out_from(edge: Edge, cake: Cake) -> List<Heading> {
  List<Heading>.filled_by(heading_count, heading => heading).filter(heading => {
    pull = toward(heading)
    not leads(edge.reversed(), pull)
      and not cake.edges.any(other => is_in_the_way(other, edge, pull))
  })
}

// Whether the wood against one edge of the cake would be pulled into another.
fn is_in_the_way(other: Edge, edge: Edge, pull: Point) -> Bool {
  if leads(edge, pull) { return strikes(edge, other, pull) }

  // The edge runs exactly along the pull, so its wood is in the lanes just to one side of it.
  (target, own) = (other.reversed(), lane(edge.from, pull))
  (left, right) = (lane(target.from, pull), lane(target.to, pull))
  if pull.x * (edge.to.x - edge.from.x) + pull.y * (edge.to.y - edge.from.y) > 0 {
    left < own <= right and target.side(edge.from) > 0
  } else {
    left <= own < right and target.side(edge.to) > 0
  }
}

fn reach_from(corner: Int, ways_out: [List<Heading>]) -> Int {
  var shared = copy ways_out[corner]
  for span in 0..ways_out.size {
    shared.retain(heading => ways_out[(corner + span) % ways_out.size].has(heading))
    if shared.is_empty() { return span }
  }

  ways_out.size
}

// The edges that no wood can get away from, in any direction.
pub fn Survey.trapped_edges(self) -> List<Int> {
  List.filled_by(@reach.size, edge => edge).filter(edge => @reach[edge] == 0)
}

// It's none if an edge is trapped.
pub fn Survey.fewest_sections(self) -> Int? {
  if @reach.has(0) { return none }
  List.filled_by(@reach.size, corner => @sections_to_cover(corner, @reach.size)).min()
}

// How many sections it takes to cover this many edges from a corner. Making each as long as it can
// be is never worse than stopping short.
pub fn Survey.sections_to_cover(self, corner: Int, edge_count: Int) -> Int {
  require not @reach.has(0)

  var covered = 0, count = 0
  while covered < edge_count {
    covered += @reach_of(corner + covered)
    count += 1
  }

  count
}

pub fn Survey.reach_of(self, corner: Int) -> Int { @reach[corner % @reach.size] }

pub fn Survey.shared_ways_out(self, edges: [Int]) -> List<Heading> {
  @ways_out[edges[0]].filter(heading => edges.all(edge => @ways_out[edge].has(heading)))
}
