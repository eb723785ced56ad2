import ./cases { misaimed_square, misordered_rabbit, mold_on, moon_with_spare_seam, wedged_fish }

// What's said at each step, until there's none left to take.
fn replies_from(take mold: Mold) -> List<Text> {
  var replies = List<Text>()
  loop {
    answer = Answer(mold)
    replies.push(reply(answer))
    mold = answer.step?.leads_to else return replies
  }
}

const works = "This mold works. Open it."

test "a turn is the smallest, and clockwise in a tie" {
  expect replies_from(misaimed_square()) == ["Your seams will do. Turn Pear to 0°.", works]
}

test "a later section moves up if no turn will do" {
  expect replies_from(misordered_rabbit()) == ["Your seams will do. Move Walnut to place 2.", works]
}

test "stuck sections are named, and a swing frees them" {
  expect replies_from(wedged_fish()) == [
    "No order or arrows can release Cherry and Walnut. Swing Walnut's seam 5° counterclockwise.",
    "Your seams will do. Move Walnut to place 2.",
    "Your seams will do. Turn Walnut to 30°.",
    works,
  ]
}

test "a seam is only said to be spare if nothing is stuck without it" {
  expect replies_from(moon_with_spare_seam()) == [
    "This mold works, but Cherry's seam can go.",
    "Your seams will do. Turn Pear to 80°.",
    works,
  ]

  thirds = mold_on("moon", [(0, -58, 0, 55), (54, 22, 115, 180), (-54, 22, 245, 305)])
  expect replies_from(thirds) == [works]
}
