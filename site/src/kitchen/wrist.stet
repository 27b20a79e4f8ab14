// Turns the pointer into the first scraper's motion. A press chops, holding drums in time, and a
// quick drag scrapes along the steel and ends in a toss.
import math { pi }
import ../rules/griddle
import ../rules/plane { Vec, tick_seconds, vec }
import ./blade { Motion, Pose, Stroke }
import ./echo { beat_ticks }

const hover_height = 42.0

// A drummed stroke lasts two beats, so the second scraper strikes halfway between the first's.
const falling_ticks = 3
const planted_ticks = 5
const raised_ticks = 2 * beat_ticks - falling_ticks - planted_ticks

// A drag becomes a scrape above the first of these speeds, and stays one down to the second.
const scraping_speed = 330.0
const stalling_speed = 90.0

pub const resting_place = vec(215, 95)

// A press is `new` in its first tick and `held` after that, so two presses need no tick between
// them.
pub type Press = up | new | held

// `drag` is how far the hand has moved in this tick. `at` can change without it, as when another
// finger lands or the view slides.
pub data Grip { at: Vec, press: Press = :up, drag: Vec = Vec.zero() }

pub fn Grip.is_pressed(self) -> Bool { @press != :up }

// The same grip, for a scraper that hasn't felt its press begin.
pub fn Grip.afresh(self) -> Grip {
  if @press == :held { Grip { ..self, press: :new } } else { self }
}

// The first three count down their ticks. A scrape remembers its best recent velocity, for the
// toss.
type Phase = raised(Int) | falling(Int) | planted(Int) | scraping(Vec)

// `velocity` is the grip's, `target` and `aim` are the place and the angle that the blade is going
// to, and `owes_chop` keeps a press that came in the middle of a stroke. `is_drumming` means that
// neither a press nor a drag began this stroke.
pub type Wrist {
  pub readonly pose: Pose,
  grip: Grip,
  phase: Phase = :raised(0),
  velocity: Vec = Vec.zero(),
  target: Vec = resting_place,
  aim: F64 = -0.6,
  chops: Int = 0,
  owes_chop: Bool = false,
  is_drumming: Bool = false,
}

pub fn Wrist.new() -> Wrist {
  Wrist {
    pose: Pose { at: resting_place, angle: -0.6, lift: hover_height },
    grip: Grip { at: resting_place },
  }
}

pub fn Wrist.step(edit self, grip: Grip) -> Motion {
  // Rule 14: each press starts out steady, and stays so until it's dragged. Meanwhile it never
  // scrapes or tosses, though it may end the scrape of the press before it with a toss.
  claim if grip.press == :new {
    @is_steady()
      and result.stroke is not :scrape(_)
      and (result.stroke is not :toss(_) or old @phase is :scraping(_))
  }

  claim if (old self).is_steady() and grip.drag == Vec.zero() {
    @is_steady() and (result.stroke is :idle or result.stroke is :chop)
  }

  @feel(grip)
  stroke = match @phase {
    :raised(ticks) => @hover(ticks)
    :falling(ticks) => @fall(ticks)
    :planted(ticks) => @rest(ticks)
    :scraping(best) => @scrape(best)
  }

  Motion { pose: @pose, stroke, is_drummed: stroke == :chop and @is_drumming }
}

spec fn Wrist.is_steady(self) -> Bool { @velocity == Vec.zero() and @phase is not :scraping(_) }

fn Wrist.feel(edit self, grip: Grip) {
  @velocity = @velocity.mix(grip.drag / tick_seconds, 0.25)
  if grip.press == :new { (@owes_chop, @velocity) = (true, Vec.zero()) }

  // A blade that's falling for one press doesn't swerve to the next.
  if not (@owes_chop and @phase is :falling(_)) { @target = griddle.keep_inside(grip.at, 0) }
  @grip = grip
}

fn Wrist.is_dragged(self) -> Bool { @grip.is_pressed() and @velocity.length() > scraping_speed }

fn Wrist.hover(edit self, ticks: Int) -> Stroke {
  travel = (@target - @pose.at) * 0.4
  @pose.at += travel
  @pose.lift += (hover_height - @pose.lift) * 0.22
  if not @grip.is_pressed() { @aim_across(travel, 0.012) }
  @turn(vec(@pose.at.x / 250.0, 0.7))

  is_asked = @owes_chop or @is_dragged()
  @is_drumming = not is_asked and @grip.is_pressed() and ticks <= 1
  is_due = is_asked or @is_drumming
  @phase = if is_due { :falling(falling_ticks) } else { :raised(max(ticks - 1, 0)) }
  @owes_chop = false
  :idle
}

fn Wrist.fall(edit self, ticks: Int) -> Stroke {
  @pose.at = @pose.at.mix(@target, 1.0 / F64(ticks))
  @pose.lift -= @pose.lift / F64(ticks)
  @phase = if ticks > 1 { :falling(ticks - 1) } else { :planted(planted_ticks) }
  if ticks > 1 { :idle } else { :chop }
}

fn Wrist.rest(edit self, ticks: Int) -> Stroke {
  if @is_dragged() {
    @phase = :scraping(@velocity)
  } else if ticks > 1 {
    @phase = :planted(ticks - 1)
  } else {
    // The wrist rocks between chops, so that drumming in one place cuts across its own cuts.
    @chops += 1
    @aim += 0.8 * (F64(@chops) * 0.85).cos()
    @phase = :raised(raised_ticks)
  }

  :idle
}

fn Wrist.scrape(edit self, best: Vec) -> Stroke {
  if not @grip.is_pressed() or @velocity.length() < stalling_speed {
    @phase = :raised(raised_ticks)
    return :toss(best)
  }

  travel = (@target - @pose.at) * 0.5
  @pose.at += travel
  @aim_across(travel, 0.12)
  @turn(@velocity.normalize_or_zero() * -1.0)
  @phase = :scraping(if @velocity.length() > best.length() { @velocity } else { best * 0.96 })
  :scrape(travel)
}

// Aims the edge across its travel, by this share for each millimeter. Either end may go first.
fn Wrist.aim_across(edit self, travel: Vec, eagerness: F64) {
  error = (travel.y.atan2(travel.x) - @aim).floor_mod(pi) - pi / 2.0
  @aim += error * min(travel.length() * eagerness, 1.0)
}

fn Wrist.turn(edit self, toward_handle: Vec) {
  @pose.angle += (@aim - @pose.angle) * 0.35
  lean = 1.0.copysign(@pose.normal().dot(toward_handle))
  @pose.lean += (lean - @pose.lean) * 0.2
}
