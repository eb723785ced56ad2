// Small shapes that the rules' tests share.
import ./cake { Cake }
import ./geometry { Edge, Point }

pub fn at(x: Int, y: Int) -> Point { Point { x, y } }

pub fn edge(x1: Int, y1: Int, x2: Int, y2: Int) -> Edge {
  Edge { from: at(x1, y1), to: at(x2, y2) }
}

pub fn points(pairs: [(Int, Int)]) -> List<Point> { pairs.map(((x, y)) => at(x, y)) }

// Its edges are the top, the right, the bottom and the left.
pub fn square() -> Cake {
  Cake(points([(-300, -300), (300, -300), (300, 300), (-300, 300)]))
}
