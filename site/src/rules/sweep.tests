import ./shapes { at, edge }

const up = at(0, -1000)

// The top of a shape, from (0, 0) to (100, 0).
const roof = edge(0, 0, 100, 0)

test "a face strikes what lies ahead of it, however far" {
  expect strikes(roof, edge(60, -900, 40, -900), up)
  expect strikes(roof, edge(300, -5, 99, -5), up)
  expect not strikes(roof, edge(60, 900, 40, 900), up)
  expect not strikes(roof, edge(300, -5, 200, -5), up)
}

test "a face strikes what rests on it, unless it's pulled away or along" {
  expect strikes(roof, roof.reversed(), up)
  expect strikes(roof, roof.reversed(), at(996, -87))
  expect not strikes(roof, roof.reversed(), at(1000, 0))
  expect not strikes(roof, roof.reversed(), at(0, 1000))
}

test "brushing past a corner isn't a strike" {
  expect not strikes(roof, edge(200, -50, 100, -50), up)
  expect not strikes(roof, edge(100, 0, 50, 50), up)
  expect strikes(roof, edge(100, 0, 50, -50), up)
}

fn slide(face: Edge, obstacle: Edge) -> F64 { first_contact(face, obstacle, up).length(up) }

test "a face first touches an obstacle at the nearest corner, whichever of them has it" {
  expect slide(roof, edge(60, -900, 40, -700)) == 700.0
  expect slide(roof, edge(60, -700, 40, -900)) == 700.0
  expect slide(roof, edge(300, -500, -100, -100)) == 200.0
  expect slide(roof, edge(300, -100, -100, -500)) == 300.0
  expect slide(roof, roof.reversed()) == 0.0
}
