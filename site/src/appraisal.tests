import ./rules/shapes { spiral }

test "the same edges are marked as trapped, whichever way round the cake was drawn" {
  outline = each(spiral().corners(), spiral().corners().reversed())
  expect appraise(outline).faults() == spiral().edges[5..10]
}
