import ./shapes { random_cake, square }

test "an outline reads back as it was written" (seed: u32) {
  cake = random_cake(seed)
  expect read_cake(write_outline(cake.corners())) == cake
}

test "text that isn't a sound cake is refused" {
  expect read_cake("-30,-30 30,-30 30,30 -30,30") == square()
  text = each(
    "",
    "1,1 2,2",
    "0,0 9,0 9",
    "0,0 9,0 x,9",
    "0,0 9,9 9,0 0,9",
    "0,0 9,0 0,77",
    "0,0 9,0 0,9223372036854775807",
  )
  expect read_cake(text) is none
}
