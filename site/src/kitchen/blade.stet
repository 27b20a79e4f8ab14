// Where a scraper is, and what it does to the food in one tick.
import ../rules/piece { Edge }
import ../rules/plane { Vec, direction, vec }

pub const half_length = 78.0

// `at` is the middle of the edge, which runs along `angle` and is `lift` above the steel. `lean`
// says which side of the edge the handle is on, from -1.0 to 1.0 along `normal`.
pub data Pose { at: Vec, angle: F64, lift: F64 = 0.0, lean: F64 = 1.0 }

// A scrape holds how far the blade moved in this tick, and a toss holds its velocity.
pub type Stroke = idle | chop | scrape(Vec) | toss(Vec)

// `is_drummed` marks a chop that came by itself, on the beat, because the grip was still held.
pub data Motion { pose: Pose, stroke: Stroke = :idle, is_drummed: Bool = false }

pub fn Pose.normal(self) -> Vec { direction(@angle).perpendicular() }

pub fn Pose.edge(self) -> Edge {
  half = direction(@angle) * half_length
  Edge { from: @at - half, to: @at + half }
}

// A place as its distance along the edge from the middle, and then along the normal.
pub fn Pose.measure(self, place: Vec) -> Vec { (place - @at).rotate(direction(-@angle)) }

// The same motion as the other hand would make it.
pub fn Motion.mirrored(self) -> Motion {
  mirror = vec(-1, 1)
  Motion {
    ..self,
    pose: Pose { ..@pose, at: @pose.at * mirror, angle: -@pose.angle },
    stroke: match @stroke {
      :idle | :chop => @stroke
      :scrape(travel) => :scrape(travel * mirror)
      :toss(velocity) => :toss(velocity * mirror)
    },
  }
}
