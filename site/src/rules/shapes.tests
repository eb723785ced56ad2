// Small shapes that the rules' tests share.
import ./cake { Cake }
import ./geometry { Edge, Point }
import ./mold { Mold, Section, Wood }

pub fn at(x: Int, y: Int) -> Point { Point { x, y } }

pub fn edge(x1: Int, y1: Int, x2: Int, y2: Int) -> Edge {
  Edge { from: at(x1, y1), to: at(x2, y2) }
}

pub fn points(pairs: [(Int, Int)]) -> List<Point> { pairs.map(((x, y)) => at(x, y)) }

// Its edges are the top, the right, the bottom and the left.
pub fn square() -> Cake {
  Cake(points([(-300, -300), (300, -300), (300, 300), (-300, 300)]))
}

// A square with a slot down into its top. Edges 1, 2 and 3 are the slot's left wall, floor and
// right wall.
pub fn cup() -> Cake {
  Cake(points([
    (-300, -300), (-100, -300), (-100, 100), (100, 100), (100, -300), (300, -300), (300, 300),
    (-300, 300),
  ]))
}

// Each row is a section's corner, peg and pull.
pub fn sections(rows: [(Int, Int, Int)]) -> List<Section> {
  List.filled_by(rows.size, i => Section {
    wood: Wood.all[i],
    corner: rows[i].0,
    peg: rows[i].1,
    pull: rows[i].2,
  })
}

pub fn mold_of(cake: Cake, rows: [(Int, Int, Int)]) -> Mold {
  Mold.of(cake, sections(rows)) else panic("these seams aren't clear")
}
