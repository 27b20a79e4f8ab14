// The second scraper, which repeats the first one's motion a beat later.
import ./blade { Motion }

pub const beat_ticks = 12

// The last beat of the first scraper's motions, oldest first.
pub type Echo { waiting: List<Motion> }
  claim @waiting.size == beat_ticks

pub fn Echo.new(at_rest: Motion) -> Echo { Echo { waiting: List.filled(beat_ticks, at_rest) } }

// Takes the first scraper's motion for this tick, and returns the second's.
pub fn Echo.follow(edit self, lead: Motion) -> Motion {
  // Rule 12: the second scraper follows the first, a beat later.
  claim identical(result, (old @waiting)[0].mirrored())
  claim identical(@waiting, (old @waiting)[1..] + [lead])

  @waiting.push(lead)
  @waiting.remove(0).mirrored()
}
