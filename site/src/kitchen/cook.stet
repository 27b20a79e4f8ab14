// The stall's own cook, and all that he decides: when to pour, crack an egg, change the flame,
// serve and start the next order. How he moves the scrapers meanwhile is in gestures.stet.
import ../rules/griddle { Flame }
import ../rules/piece { Piece, smoking }
import ../rules/plane { ticks_per_second }
import ./command { Command }
import ./gestures { Hand }
import ./judge { Mark }
import ./kitchen { Kitchen }
import ./ladle { ladleful }
import ./plate { Plate }
import ./request { Request }
import ./wrist { Grip }

// He glances at the dish twice a second to see if it's spoiling, and takes stock every two seconds.
const ticks_between_glances = ticks_per_second / 2
const ticks_between_stocktakes = 2 * ticks_per_second

const seconds_on_show = 12.0

// `given` is the score of the dish as he took it over, and `best` is the best that he's seen of it.
pub type Cook {
  pub readonly ticks_worked: Int = 0,
  pub readonly finds_it_spoiling: Bool = false,
  given: Mark = 0,
  best: Glance = Glance {},
  hand: Hand,
}

pub fn Cook.new(seed: u64) -> Cook { Cook { hand: Hand(seed) } }

pub fn Cook.step(edit self, pieces: [Piece]) -> Grip {
  if @ticks_worked % ticks_between_glances == 0 { @glance_at(pieces) }
  @ticks_worked += 1
  @hand.step(pieces)
}

// ## What he does

// He does at most one chore in a tick, and sees to the food before the flame.
pub fn Cook.chore(self, kitchen: Kitchen, request: Request) -> Command? {
  if @ticks_worked % ticks_between_stocktakes != 0 {
    return flame_chore(:working(is_spoiling: @finds_it_spoiling), kitchen.flame)
  }

  (pieces, second) = (kitchen.batch.pieces, @ticks_worked / ticks_per_second)
  marks = judge.mark(pieces, request)
  condition = @condition_of(pieces, marks.browning)
  if food_chore(second, condition, gravy_job(kitchen, request, marks.gravy)) is some(chore) {
    return chore
  }

  could_smoke = not pieces.all(piece => piece.darker_face() <= smoking)
  flame_chore(:stocktake(second, condition, could_smoke), kitchen.flame)
}

pub fn chore_once_served(plate: Plate) -> Command? {
  if plate.seconds > seconds_on_show { :next_order } else { none }
}

// He may take over at any point, so he goes by the dish as well as by how long he's worked. He
// pours only while there's time to stir the gravy in.
table food_chore(second: Int, condition: Condition, gravy: GravyJob) -> Command? {
  _       | :browned or :spoiling | :nothing => :serve
  80      | _                     | _        => :serve
  34      | :pale                 | _        => :crack_egg
  4..=18  | :browned or :spoiling | :pour    => :pour_gravy
  20..=56 | _                     | :pour    => :pour_gravy
  58..=78 | :browned or :spoiling | :pour    => :serve
  _       | _                     | _        => none
}

// When he may think of the flame. `could_smoke` means that some face is dark enough to.
pub type Occasion =
  | called
  | working(is_spoiling: Bool)
  | stocktake(second: Int, condition: Condition, could_smoke: Bool)

// These are all his changes of flame. Only a call lights one, since a flame that's turned off while
// he works was meant to be. A spoiling dish gets Low only if the player lights it just as he takes
// stock, and he turns that off in the next tick.
pub table flame_for(occasion: Occasion, flame: Flame) -> Flame {
  :called                                  | :off             => :medium
  :working(true)                           | _                => :off
  :stocktake(_, :browned | :spoiling, _)   | :medium or :high => :low
  :stocktake(62, :pale | :coloring, false) | :low or :medium  => :high
  _                                        | _                => flame
}

fn flame_chore(occasion: Occasion, flame: Flame) -> Command? {
  wanted = flame_for(occasion, flame)
  if wanted == flame { none } else { :set_flame(wanted) }
}

// ## What he makes of the dish

// Neither a dish that's `browned` nor one that's `spoiling` would gain from more heat.
pub type Condition = pale | coloring | browned | spoiling

// These are marks for Browning. Only a pale dish is given an egg.
const pale_up_to = 65
const browned_from = 80

// This percentage of burnt food is more than a stray crumb or two.
const burning_share = 2

fn Cook.condition_of(self, pieces: [Piece], browning: Mark) -> Condition {
  if @finds_it_spoiling { return :spoiling }
  if browning >= browned_from { return :browned }
  if browning <= pale_up_to and not is_burning(pieces) { :pale } else { :coloring }
}

fn is_burning(pieces: [Piece]) -> Bool { judge.burnt_share(pieces) >= burning_share }

// A dish's score apart from the gravy, and the percentage of it that's burnt.
data Glance { score: Mark = 0, burnt: Mark = 0 }

// A dish is spoiling once its score is this far below its best, and this percentage more has burnt
// since. He's slower to give up on one that's no worse than he got it.
const spoiling_drop = 2
const spoiling_burn_if_worse = 2
const spoiling_burn_otherwise = 5

// It takes both signs, since the score alone wavers with each toss, and a raw dish can gain more by
// chopping than it loses by burning.
fn Cook.glance_at(edit self, pieces: [Piece]) {
  now = Glance { score: judge.mark(pieces, :dry).cooking(), burnt: judge.burnt_share(pieces) }
  if @ticks_worked == 0 { @given = now.score }
  if now.score >= @best.score { @best = now }

  spoiling_burn = if now.score < @given { spoiling_burn_if_worse } else { spoiling_burn_otherwise }
  if now.score <= @best.score - spoiling_drop and now.burnt >= @best.burnt + spoiling_burn {
    @finds_it_spoiling = true
  }
}

// ## What he makes of the gravy

// What he can still do about it.
type GravyJob = pour | stir | nothing

// These are marks for Gravy.
const passable_from = 70
const stirred_in_from = 90

// `mark` is the dish's mark for gravy. He counts what's on the steel, since it will soak in,
// and leaves out what was tasted.
fn gravy_job(kitchen: Kitchen, request: Request, mark: Mark) -> GravyJob {
  claim request != :dry or result != :pour

  batch = kitchen.batch
  (held, food) = (batch.poured - batch.boiled_off - batch.tasted_gravy, batch.weight - batch.tasted)

  // He pours if a ladle would bring the dish nearer to the middle of the request's range.
  is_short = (held + ladleful / 2) * 200 < food * (request.from + request.under)

  // A ladle makes a dish worse until it's stirred in, so he doesn't top up one that's burning.
  will_do = mark >= passable_from and is_burning(batch.pieces)
  if request != :dry and is_short and not will_do and kitchen.ladle.servings_left > 0 {
    return :pour
  }

  would_suit = food * request.from <= held * 100 < food * request.under
  if would_suit and mark < stirred_in_from { :stir } else { :nothing }
}
