// The shape of a piece, and how a blade divides it. It's all in whole numbers, so the question of
// whether a blade crosses a shape has an exact answer.

pub const units_per_mm = 100

// Two meters, which is more than twice the griddle's diagonal.
pub const farthest = 200_000

pub type Coordinate = Int where -farthest <= it <= farthest
pub data Point { x: Coordinate, y: Coordinate }
pub data Segment { from: Point, to: Point }

// The corners of a shape, clockwise on a screen whose y runs down. It's convex, except that
// rounding a cut may leave a dent of about a unit.
pub data Outline { corners: List<Point> }

// This is positive on the right of the segment's line, negative on its left, and zero on it.
fn Segment.offset_of(self, point: Point) -> Int {
  (@to.x - @from.x) * (point.y - @from.y) - (@to.y - @from.y) * (point.x - @from.x)
}

// Whether `side` goes from the right of the blade's line to its left.
fn passes_line(side: Segment, blade: Segment) -> Bool {
  blade.offset_of(side.from) > 0 and blade.offset_of(side.to) <= 0
}

// Whether it does so between the blade's tips.
fn passes_under(side: Segment, blade: Segment) -> Bool {
  passes_line(side, blade) and side.offset_of(blade.from) <= 0 and side.offset_of(blade.to) >= 0
}

fn Segment.reversed(self) -> Segment { Segment { from: @to, to: @from } }

// The side that begins at this corner.
pub fn Outline.side(self, corner: Int) -> Segment {
  require 0 <= corner < @corners.size

  next = if corner + 1 == @corners.size { 0 } else { corner + 1 }
  Segment { from: @corners[corner], to: @corners[next] }
}

// A blade crosses a shape if it goes in through one side and out through another, and its line
// doesn't meet the shape again beyond a tip.
pub fn Outline.is_crossed_by(self, blade: Segment) -> Bool {
  @passes_only_under(blade) and @passes_only_under(blade.reversed())
}

fn Outline.passes_only_under(self, blade: Segment) -> Bool {
  spec passes = any corner in 0..@corners.size { passes_under(@side(corner), blade) }
  spec strays = any corner in 0..@corners.size {
    passes_line(@side(corner), blade) and not passes_under(@side(corner), blade)
  }

  claim result == (passes and not strays)

  var has_passed = false
  for corner in 0..@corners.size {
    if not passes_line(@side(corner), blade) { continue }
    if not passes_under(@side(corner), blade) { return false }
    has_passed = true
  }

  has_passed
}

// The parts on the blade's right and on its left.
pub fn Outline.split(self, blade: Segment) -> (Outline, Outline)? {
  claim (result is not none) == @is_crossed_by(blade)

  if not @is_crossed_by(blade) { return none }
  (@part_right_of(blade), @part_right_of(blade.reversed()))
}

fn Outline.part_right_of(self, blade: Segment) -> Outline {
  var corners = List<Point>()
  for corner in 0..@corners.size {
    side = @side(corner)
    (start, end) = (blade.offset_of(side.from), blade.offset_of(side.to))
    if start >= 0 { corners.push(side.from) }
    if start < 0 < end or end < 0 < start { corners.push(side.divide(start.abs(), end.abs())) }
  }

  Outline { corners }
}

// The point that divides the segment in the ratio of `before` to `after`.
fn Segment.divide(self, before: Int, after: Int) -> Point {
  Point {
    x: @from.x + (@to.x - @from.x) * before / (before + after),
    y: @from.y + (@to.y - @from.y) * before / (before + after),
  }
}

// The area in square units, rounded down.
pub fn Outline.area(self) -> Int {
  var doubled = 0
  for corner in 0..@corners.size { doubled += @side(corner).offset_of(Point { x: 0, y: 0 }) }
  doubled / 2
}

// This is negative for a point that's behind the start of the blade.
spec fn distance_along(blade: Segment, point: Point) -> Int {
  (blade.to.x - blade.from.x) * (point.x - blade.from.x)
    + (blade.to.y - blade.from.y) * (point.y - blade.from.y)
}

// Rule 2: a blade does no harm at a distance. It never crosses a shape that lies wholly to one side
// of it, or wholly beyond one of its tips.
pub proof fn a_miss_cuts_nothing(outline: Outline, blade: Segment) {
  require outline.is_crossed_by(blade)
  claim any corner in outline.corners { blade.offset_of(corner) > 0 }
  claim any corner in outline.corners { blade.offset_of(corner) < 0 }
  claim any corner in outline.corners { distance_along(blade, corner) >= 0 }
  claim any corner in outline.corners { distance_along(blade.reversed(), corner) >= 0 }

  some_corner_is_ahead(outline, blade)
  some_corner_is_ahead(outline, blade.reversed())
}

// A cut follows the blade's line through the whole shape, so all of it has to be under the blade.
// Wherever that line meets a side, it does so between the tips, whatever the shape.
pub proof fn a_cut_stays_between_the_tips(outline: Outline, blade: Segment, corner: Int) {
  require outline.is_crossed_by(blade) and 0 <= corner < outline.corners.size
  claim is_met_between_tips(outline.side(corner), blade)
  claim is_met_between_tips(outline.side(corner), blade.reversed())

  meets_between_tips(outline.side(corner), blade)
  meets_between_tips(outline.side(corner), blade.reversed())  // A side may pass either way.
}

proof fn meets_between_tips(side: Segment, blade: Segment) {
  claim if passes_under(side, blade) { is_met_between_tips(side, blade) }

  spec right = blade.offset_of(side.from)
  spec left = -blade.offset_of(side.to)
  spec length = distance_along(blade, blade.to)
  prove right * distance_along(blade, side.to) + left * distance_along(blade, side.from)
    == -side.offset_of(blade.from) * length
  prove length >= 0
}

// This is true of a side that doesn't go from the right of the blade's line to its left.
spec fn is_met_between_tips(side: Segment, blade: Segment) -> Bool {
  (right, left) = (blade.offset_of(side.from), -blade.offset_of(side.to))

  // This is how far along the blade the two meet, times `right + left`.
  meeting = right * distance_along(blade, side.to) + left * distance_along(blade, side.from)
  if right > 0 and left >= 0 {
    0 <= meeting <= (right + left) * distance_along(blade, blade.to)
  }
}

proof fn some_corner_is_ahead(outline: Outline, blade: Segment) {
  require outline.passes_only_under(blade)
  claim any corner in outline.corners { distance_along(blade, corner) >= 0 }

  prove every k in 0..outline.corners.size {
    if passes_under(outline.side(k), blade) {
      distance_along(blade, outline.side(k).from) >= 0
        or distance_along(blade, outline.side(k).to) >= 0
    }
  } by {
    one_end_is_ahead(outline.side(k), blade)
  }
}

proof fn one_end_is_ahead(side: Segment, blade: Segment) {
  claim if passes_under(side, blade) {
    distance_along(blade, side.from) >= 0 or distance_along(blade, side.to) >= 0
  }

  meets_between_tips(side, blade)
}
