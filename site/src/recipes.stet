// The cakes that come with the page, from the easiest to the hardest.
import ./rules/cake { Cake }
import ./rules/outline_text { read_cake }

// A flower that's pressed into the crust.
pub data Stamp { x: Int, y: Int, radius: Int }

// The decorations are in the outline's units, and make no difference to the puzzle.
pub data Recipe {
  key id: Text,
  name: Text,
  note: Text,
  cake: Cake,
  grooves: Text = "",  // An SVG path.
  dots: List<(Int, Int)> = [],
  stamp: Stamp? = none,
  is_drawn: Bool = false,
}

pub fn Recipe.address(self) -> Href {
  if @is_drawn { "?name={@name}&outline={@id}" } else { "?cake={@id}" }
}

fn outline(text: Str) -> Cake { read_cake(text) else panic("a recipe's outline isn't sound") }

pub const house_recipes: List<Recipe> = [
  Recipe {
    id: "moon",
    name: "Full Moon",
    note: "Even a round cake is stuck in a solid ring. Two halves will do.",
    cake: outline("""
      0,-58 22,-54 41,-41 54,-22 58,0 54,22 41,41 22,54 0,58 -22,54 -41,41 -54,22 -58,0 -54,-22
      -41,-41 -22,-54
      """),
    stamp: Stamp { x: 0, y: 0, radius: 40 },
  },
  Recipe {
    id: "heart",
    name: "Sweetheart",
    note: "Straight down the middle looks right, but mind the dimple.",
    cake: outline("""
      0,-30 10,-44 26,-52 44,-48 57,-34 60,-14 50,12 28,38 0,62 -28,38 -50,12 -60,-14 -57,-34
      -44,-48 -26,-52 -10,-44
      """),
    stamp: Stamp { x: 0, y: 2, radius: 24 },
  },
  Recipe {
    id: "star",
    name: "Evening Star",
    note: "Five points, and it doesn't take five sections.",
    cake: outline("""
      0,-70 9,-63 21,-31 56,-29 66,-22 63,-11 34,10 43,44 41,56 29,56 0,36 -29,56 -41,56 -43,44
      -34,10 -63,-11 -66,-22 -56,-29 -21,-31 -9,-63
      """),
    stamp: Stamp { x: 0, y: -1, radius: 24 },
  },
  Recipe {
    id: "butterfly",
    name: "Butterfly",
    note: "Each notch between the wings wants to go its own way.",
    cake: outline("""
      0,-29 6,-26 8,-16 20,-36 38,-50 56,-51 65,-38 62,-18 50,-4 33,3 47,12 53,28 46,44 41,62
      31,50 17,41 7,22 5,36 0,43 -5,36 -7,22 -17,41 -31,50 -41,62 -46,44 -53,28 -47,12 -33,3
      -50,-4 -62,-18 -65,-38 -56,-51 -38,-50 -20,-36 -8,-16 -6,-26
      """),
    grooves: """
      M 5,-12 Q 8,4 3,24 M 12,-6 Q 26,-34 52,-42 M 14,-3 Q 36,-8 54,-20 M 12,8 Q 30,12 43,26 M
      12,13 Q 20,32 36,44 M -5,-12 Q -8,4 -3,24 M -12,-6 Q -26,-34 -52,-42 M -14,-3 Q -36,-8
      -54,-20 M -12,8 Q -30,12 -43,26 M -12,13 Q -20,32 -36,44 M -4,0 L 4,0 M -4,8 L 4,8
      """,
    dots: [(43, -27), (-43, -27), (30, 27), (-30, 27)],
  },
  Recipe {
    id: "rabbit",
    name: "Jade Rabbit",
    note: "She lives on the moon, and would like to keep both ears.",
    cake: outline("""
      -62,2 -57,-11 -46,-21 -36,-25 -41,-42 -39,-58 -32,-68 -24,-58 -21,-43 -23,-25 -13,-43
      0,-56 14,-61 13,-47 4,-32 -13,-16 -6,-8 12,-12 30,-7 43,5 48,20 56,14 66,18 68,29 60,37
      49,37 42,50 28,56 -6,56 -9,49 -7,41 -18,41 -26,56 -42,56 -44,49 -36,43 -40,28 -38,19
      -52,15
      """),
    grooves: """
      M -30,-30 Q -33,-44 -31,-56 M -17,-25 Q -6,-42 6,-52 M 4,44 Q -2,18 20,14 Q 32,13 36,24 M
      -56,5 q 4,5 9,2 M -30,20 q 10,-1 16,-11 M 54,24 q 5,-2 7,3
      """,
    dots: [(-42, -7)],
    stamp: Stamp { x: 19, y: 31, radius: 9 },
  },
  Recipe {
    id: "lotus",
    name: "Lotus",
    note: "One section can slip off several petals at once.",
    cake: outline("""
      0,-62 11,-48 17,-30 29,-42 44,-48 46,-30 41,-10 56,-14 72,-11 65,6 52,20 36,27 50,32 60,43
      42,49 22,46 8,38 7,58 -7,58 -8,38 -22,46 -42,49 -60,43 -50,32 -36,27 -52,20 -65,6 -72,-11
      -56,-14 -41,-10 -46,-30 -44,-48 -29,-42 -17,-30 -11,-48
      """),
    grooves: """
      M 0,30 Q 22,-4 0,-48 M 16,-22 Q 22,6 6,30 M 38,-3 Q 30,22 8,32 M 23,-14 Q 28,-30 38,-37 M
      36,14 Q 50,8 60,-4 M 14,34 Q 32,36 48,41 M 0,30 Q -22,-4 0,-48 M -16,-22 Q -22,6 -6,30 M
      -38,-3 Q -30,22 -8,32 M -23,-14 Q -28,-30 -38,-37 M -36,14 Q -50,8 -60,-4 M -14,34 Q
      -32,36 -48,41 M 0,14 L 0,-20
      """,
  },
  Recipe {
    id: "cat",
    name: "Temple Cat",
    note: "The wood behind that tail has only one way out.",
    cake: outline("""
      -42,-62 -27,-50 -11,-50 4,-62 8,-40 8,-26 1,-15 15,-4 24,12 28,30 31,45 41,42 48,31 51,15
      51,0 54,-15 64,-24 70,-16 64,-6 64,10 63,29 56,47 42,58 20,61 -38,61 -41,53 -33,47 -38,26
      -40,6 -36,-13 -46,-25 -47,-40
      """),
    grooves: """
      M -34,-36 q 4,4 8,0 M -12,-36 q 4,4 8,0 M -25,-25 q 3,4 6,-1 q 3,5 6,1 M -32,-10 Q -18,-2
      -4,-10 M -19,22 L -19,54 M -2,54 Q -6,28 14,24 M 3,3 l 7,-2 M 9,12 l 8,-2
      """,
    dots: [(-18, 0)],
  },
  Recipe {
    id: "fish",
    name: "Lucky Fish",
    note: "Swept-back fins catch like barbs.",
    cake: outline("""
      -68,2 -60,-12 -44,-25 -24,-31 -12,-45 8,-53 24,-51 14,-40 12,-25 24,-17 34,-9 46,-27
      66,-36 63,-16 54,0 63,16 66,36 46,27 34,9 22,18 4,26 6,38 14,49 -4,46 -20,30 -42,25 -58,15
      """),
    grooves: """
      M -36,-19 Q -26,0 -36,19 M -22,-20 q 9,6 0,13 q 9,7 0,14 q 9,6 0,13 M -9,-14 q 9,7 0,14 q
      9,7 0,14 M 4,-16 q 7,4 1,9 q 8,7 0,14 q 6,5 -1,9 M 17,-6 q 7,6 0,12 M 41,-5 L 57,-23 M
      41,5 L 57,23 M 40,0 L 48,0 M -10,-33 L -1,-43 M 1,-31 L 9,-44 M -7,32 L 1,40 M -62,4 q 4,3
      8,2
      """,
    dots: [(-48, -6)],
  },
  Recipe {
    id: "crab",
    name: "Autumn Crab",
    note: "Claws, eyes and six legs. This is the master baker's piece.",
    cake: outline("""
      0,-14 5,-15 7,-26 15,-26 18,-12 26,-11 31,-19 30,-31 31,-46 37,-60 43,-41 55,-51 58,-36
      50,-19 40,2 41,9 58,5 72,16 57,16 40,21 56,28 65,39 50,37 33,32 43,43 47,58 34,48 22,39
      0,43 -22,39 -34,48 -47,58 -43,43 -33,32 -50,37 -65,39 -56,28 -40,21 -57,16 -72,16 -58,5
      -41,9 -40,2 -50,-19 -58,-36 -55,-51 -43,-41 -37,-60 -31,-46 -30,-31 -31,-19 -26,-11
      -18,-12 -15,-26 -7,-26 -5,-15
      """),
    grooves: """
      M 28,4 Q 35,16 26,28 M 43,-24 Q 36,-32 35,-44 M -28,4 Q -35,16 -26,28 M -43,-24 Q -36,-32
      -35,-44 M -7,-3 q 7,6 14,0
      """,
    dots: [(11, -20), (-11, -20)],
    stamp: Stamp { x: 0, y: 20, radius: 14 },
  },
]

pub fn after(recipe: Recipe) -> Recipe? {
  house_recipes.get((try house_recipes.find_where(each => each.id == recipe.id)) + 1)
}
