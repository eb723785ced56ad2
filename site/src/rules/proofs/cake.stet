// Why an outline that passes the test for crossings never touches itself, whichever way it runs.
part of cake

proof fn no_crossing_is_enough(edges: [Edge]) {
  require edges.size >= 3, is_loop(edges), has_no_crossing(edges)
  claim never_touches_itself(edges)

  prove every later in 0..edges.size {
    every earlier in 0..later {
      are_apart(edges[earlier], edges[later]) and are_apart(edges[later], edges[earlier])
    }
  } by {
    prove not is_crossing(edges, earlier, later)
  }

  prove every i, edge in edges { edge.from != edge.to } by {
    prove are_apart(edge, edges[next_around(i, edges.size)])
  }
}

// Where an edge comes in the outline once its corners are reversed.
spec fn mirrored(index: Int, count: Int) -> Int {
  if index == count - 1 { index } else { count - 2 - index }
}

proof fn reversed_are_apart(a: Edge, b: Edge) {
  require are_apart(a, b)
  claim are_apart(a.reversed(), b.reversed())
}

proof fn reversing_keeps_shape(edges: [Edge], reversed: [Edge], outermost: Int) {
  require is_loop(edges), never_touches_itself(edges), reversed.size == edges.size
  require every i, edge in reversed { edge == edges[mirrored(i, edges.size)].reversed() }
  require 0 <= outermost < edges.size
  require every edge in edges {
    edge.to.radius_squared() <= edges[outermost].to.radius_squared()
  }

  require edges[outermost].side(edges[next_around(outermost, edges.size)].to) < 0
  claim never_touches_itself(reversed) and is_clockwise(reversed)

  prove every i, a in reversed {
    every j, b in reversed {
      if i != j { are_apart(a, b) }
    }
  } by {
    reversed_are_apart(edges[mirrored(i, edges.size)], edges[mirrored(j, edges.size)])
  }

  arriving = reversed[mirrored(next_around(outermost, edges.size), edges.size)]
  leaving = reversed[mirrored(outermost, edges.size)]
  prove turns_right_at_outermost(reversed, arriving, leaving)
}
