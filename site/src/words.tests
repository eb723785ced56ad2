import ./recipes { house_recipes }
import ./rules/sawing
import ./rules/stuck { stuck_edge_count }
import ./samples {
  cake_of, interlocked_cat, letter_c, misaimed_square, misordered_rabbit, mold_on,
  moon_with_spare_seam, wedged_fish, works,
}

// What's said at each step, until there's none left to take.
fn replies_from(take mold: Mold) -> List<Text> {
  var replies = List<Text>()
  loop {
    answer = Answer(mold)
    replies.push(reply(answer))
    mold = answer.step?.leads_to else return replies
  }
}

test "a turn is the smallest, and clockwise in a tie" {
  expect replies_from(misaimed_square()) == ["Your seams will do. Turn Pear to 0°.", works]
}

test "a later section moves up if no turn will do" {
  expect replies_from(misordered_rabbit()) == ["Your seams will do. Move Walnut to place 2.", works]
}

test "stuck sections are named, and a swing frees them" {
  expect replies_from(wedged_fish()) == [
    "No order or arrows can release Cherry and Walnut. Swing Walnut's seam 5° counterclockwise.",
    "Your seams will do. Move Walnut to place 2.",
    "Your seams will do. Turn Walnut to 30°.",
    works,
  ]
}

test "a seam is only said to be spare if nothing is stuck without it" {
  expect replies_from(moon_with_spare_seam()) == [
    "This mold works, but Cherry's seam can go.",
    "Your seams will do. Turn Pear to 80°.",
    works,
  ]

  thirds = mold_on("moon", [(0, -58, 0, 55), (54, 22, 115, 180), (-54, 22, 245, 305)])
  expect replies_from(thirds) == [works]
}

test "if no swing frees everything, a seam is recut so that fewer edges are stuck" {
  cat = interlocked_cat()
  expect advice(cat).starts_with("Every arrow is in its fan.") and stuck_edge_count(cat) == 17
  answer = Answer(cat)
  expect reply(answer)
    == "No order or arrows can release Pear and Cherry. Move Cherry's seam as marked."
  expect stuck_edge_count(answer.step?.leads_to else cat) < 17
}

test "from a solid mold, the steps free each of the nine cakes" {
  replies = replies_from(sawing.solid(house_recipes[each(0..9)].cake))
  expect replies[0] == "No order or arrows can release Pear. Saw the marked seam."
  expect replies.last() == works
}

test "the steps run out on a cake that no mold frees, and never promise anything" {
  replies = replies_from(sawing.solid(cake_of(letter_c)))
  expect replies.all(it => it.starts_with("No order or arrows can release "))
  expect replies[replies.size - 1].ends_with(". No small change turned up.")
}

test "each kind of hopeless cake is told why" {
  expect why_hopeless(:too_many(13))
    == "This cake needs 13 sections or more, and a mold can have only 12."
  expect why_hopeless(:trapped)
    == "No mold can free this cake. Some of the wood has no straight way out."
}

expect listed(["Pear", "Elm", "Oak"]) == "Pear, Elm and Oak"
