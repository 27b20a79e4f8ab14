fn shape(corners: [(Coordinate, Coordinate)]) -> Outline {
  Outline { corners: corners.map(((x, y)) => Point { x, y }) }
}

fn square() -> Outline { shape([(0, 0), (1000, 0), (1000, 1000), (0, 1000)]) }

fn line(x0: Coordinate, y0: Coordinate, x1: Coordinate, y1: Coordinate) -> Segment {
  Segment { from: Point { x: x0, y: y0 }, to: Point { x: x1, y: y1 } }
}

expect square().area() == 1_000_000

test "a shape splits along the blade" {
  (right, left) = square().split(line(-50, 300, 1050, 300)) else panic("it wasn't split")
  expect right == shape([(1000, 300), (1000, 1000), (0, 1000), (0, 300)])
  expect left == shape([(0, 0), (1000, 0), (1000, 300), (0, 300)])
}

test "a blade through two corners makes two triangles" {
  (right, left) = square().split(line(0, 0, 1000, 1000)) else panic("it wasn't split")
  expect right == shape([(0, 0), (1000, 1000), (0, 1000)])
  expect left == shape([(0, 0), (1000, 0), (1000, 1000)])
}

test "a blade that misses, grazes or stops short splits nothing" {
  expect square().split(line(-50, 1200, 1050, 1200)) is none
  expect square().split(line(1100, 300, 3000, 300)) is none
  expect square().split(line(-50, 0, 1050, 0)) is none
  expect square().split(line(-500, 500, 500, -500)) is none
  expect square().split(line(-50, 300, 999, 300)) is none
  expect square().split(line(500, 500, 500, 500)) is none
}

type Nearby = Int where -500 <= it <= 1500

test "the two parts cover the shape, apart from rounding" (top: Nearby, bottom: Nearby) {
  kite = shape([(500, 0), (1000, 333), (470, 1000), (0, 410)])
  (right, left) = kite.split(line(top, -100, bottom, 1100)) else return
  expect (right.area() + left.area() - kite.area()).abs() <= 1200
}
