// Short ways for tests to write points and edges.
import ./plane { Edge, Point }
import ./whole { Small }

pub fn point(x: Small, y: Small) -> Point { Point { x: :small(x), y: :small(y) } }

// Reads points written as in "0,0 4,0 4,4".
pub fn points(written: Str) -> List<Point> {
  written.words().map(pair => {
    (x, some(y)) = pair.cut(',') else panic("a point has a comma")
    point(x.to_int() else panic("x is a number"), y.to_int() else panic("y is a number"))
  })
}

pub fn edge(written: Str) -> Edge {
  ends = points(written)
  Edge { from: ends[0], to: ends[1] }
}
