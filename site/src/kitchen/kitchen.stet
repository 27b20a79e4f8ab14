// One dish as it cooks: the food, the gravy, the flame and the two scrapers.
import random { Rng }
import ../rules/batch { Batch }
import ../rules/body { Flight }
import ../rules/griddle { Flame }
import ../rules/plane { Vec }
import ./blade { Motion, Pose }
import ./echo { Echo }
import ./glue { Glue }
import ./judge
import ./ladle { Ladle }
import ./menu
import ./pile { Pile }
import ./plate { Plate }
import ./request { Request }
import ./spoon { Spoon }
import ./strokes
import ./wrist { Grip, Wrist }

// `motions` has what the leading scraper did in the last tick, and then what the other did.
pub type Kitchen {
  pub readonly batch: Batch,
  pub readonly pile: Pile,
  pub readonly glue: Glue,
  pub readonly ladle: Ladle,
  pub readonly spoon: Spoon,
  pub readonly eggs_left: Size = 3,
  pub readonly motions: [Motion; 2],
  pub flame: Flame = :medium,
  pub readonly ticks: Size = 0,
  wrist: Wrist,
  echo: Echo,
  rng: Rng,
}
  // Rule 1: a piece that was missing from the pile would never be drawn, set down or served.
  claim @pile.has_each_of(@batch.pieces.size)

pub fn Kitchen.new(take batch: Batch, seed: u64) -> Kitchen {
  var pile = Pile()
  for index in 0..batch.pieces.size { pile.put_on_top(index) }
  at_rest = Motion { pose: Wrist().pose }
  Kitchen {
    batch,
    pile,
    glue: Glue(),
    ladle: Ladle(),
    spoon: Spoon(),
    motions: [at_rest, at_rest.mirrored()],
    wrist: Wrist(),
    echo: Echo(at_rest),
    rng: random.new(seed),
  }
}

pub fn Kitchen.crack_egg(edit self, at: Vec) {
  claim @batch.pieces.size - old @batch.pieces.size == min(old @eggs_left, 1)
  claim every index, piece in old @batch.pieces { identical(@batch.pieces[index], piece) }

  if @eggs_left == 0 { return }
  @eggs_left -= 1

  // It begins at the top of a flight, and so falls from above.
  var egg = menu.whole(:egg, at, @rng.float() * 3.0)
  egg.body.launch(Vec.zero(), 0, Flight { seconds: 0.7, half_turns: 0, elapsed: 0.35 })
  @pile.put_on_top(@batch.pieces.size)
  @batch.add(egg)
}

pub fn Kitchen.pour_gravy(edit self) { @ladle.pour(edit @batch, @pile) }

pub fn Kitchen.taste(edit self, request: Request) {
  // Rule 10: if there's a taste left and a piece that will do, it takes just the chosen one, and
  // tells the marks of the rest. Otherwise it takes nothing, and isn't used up.
  spec choice = spoon.choose(old @batch.pieces, old @pile.order)
  claim if old @spoon.tastes_left() == 0 {
    identical(self, old self)
  } else if choice is some(index) {
    @batch.has_lost_only(index, old @batch)
      and @spoon.tastes_left() == old @spoon.tastes_left() - 1
      and @spoon.finding == :marked(judge.mark(@batch.pieces, request))
  } else {
    identical(self, Kitchen { ..old self, spoon: @spoon })
      and @spoon.tastes_left() == old @spoon.tastes_left()
      and @spoon.finding == :nothing_to_taste
  }

  if @spoon.tastes_left() == 0 { return }
  index = spoon.choose(@batch.pieces, @pile.order) else {
    @spoon.tell(:nothing_to_taste)
    return
  }

  @spoon.lift(@batch.taste(index))
  @pile.remove(index)
  @glue.remove(index)
  @spoon.tell(:marked(judge.mark(@batch.pieces, request)))
}

// Empties the griddle onto a plate, and leaves the puddles behind.
pub fn Kitchen.serve(edit self, request: Request) -> Plate {
  // Rules 1 and 7: every piece reaches the plate, and the verdict keeps the weights.
  claim @batch.pieces.is_empty() and result.verdict.total() == old @batch.weight
  claim result.verdict.gravy == (old @batch).tally()
  claim result.verdict.tasted == old @batch.tasted
  claim result.helpings.size == old @batch.pieces.size
  claim every piece in old @batch.pieces {
    any helping in result.helpings { identical(helping.piece, piece) }
  }

  plate = Plate(@batch, @pile.order, request)
  @batch.clear_food()
  (@pile, @glue) = (Pile(), Glue())
  plate
}

// The numbered rules are README.md's, and their spec functions are at the end of this file.
pub fn Kitchen.step(edit self, grip: Grip) {
  claim loses_no_food(old @batch, @batch)                                   // Rule 1
  claim cuts_only_in_a_chop(old @batch, @batch, @motions)                   // Rule 2
  claim chops_only_under_a_scraper(@motions)                                // Rule 2
  claim every_chop_reaches_the_food(@motions)                               // Rule 2
  claim browns_just_the_faces_on_the_steel(old @batch, @batch, old @flame)  // Rule 3
  claim turns_over_only_in_the_air(old @batch, @batch)                      // Rule 3
  claim every piece in @batch.pieces { piece.is_within_rim() }              // Rule 4
  claim every bond in @glue.bonds { bond.can_reach(@batch.pieces) }         // Rule 5
  claim every_chop_reaches_the_glue()                                       // Rule 5
  claim red_scraper_obeys(grip, @motions)                                   // Rules 6 and 14
  claim @batch.poured == old @batch.poured                                  // Rule 8
  claim old @flame != :off or @batch.boiled_off == old @batch.boiled_off    // Rule 9
  claim moves_no_gravy_in_the_air(old @batch, @batch)                       // Rule 9
  claim @has_tasted_as_much_as(old self)                                    // Rule 11
  claim blue_scraper_echoes_the_red(@motions)                               // Rule 12

  lead = @wrist.step(grip)
  follower = @echo.follow(lead)
  @apply(lead)
  @apply(follower)
  @motions = [lead, follower]

  @glue.hold(edit @batch)
  @batch.advance()
  @pile.settle(edit @batch)
  @move_gravy()
  @glue.tear(@batch.pieces)
  @glue.stick(@batch.pieces, @pile.contacts)
  @batch.cook(@flame)
  @ladle.step()
  @spoon.step()
  @ticks += 1
}

fn Kitchen.move_gravy(edit self) {
  claim @batch.is_only_wetted_from(old @batch) and @batch.poured == old @batch.poured
  claim @flame != :off or @batch.boiled_off == old @batch.boiled_off

  if @batch.poured == 0 { return }
  @batch.spread_puddles()
  @batch.soak(@ticks)
  for contact in @pile.contacts {
    @batch.seep(contact.upper, contact.lower, @ticks)
    @batch.seep(contact.lower, contact.upper, @ticks)
  }

  @batch.boil(@flame, @ticks)
}

fn Kitchen.apply(edit self, motion: Motion) {
  claim @batch.weight == old @batch.weight
  claim motion.stroke is :chop or @batch.is_nudged_from(old @batch)
  claim keeps_faces(old @batch, @batch)

  match motion.stroke {
    :idle => {}
    :chop => @chop(motion.pose, motion.is_drummed)
    :scrape(travel) => {
      strokes.push(edit @batch, motion.pose, travel)
      strokes.push_gravy(edit @batch, motion.pose, travel)
    }
    :toss(velocity) => strokes.toss(edit @batch, @glue, motion.pose, velocity, edit @rng)
  }
}

fn Kitchen.chop(edit self, pose: Pose, is_drummed: Bool) {
  claim @batch.weight == old @batch.weight and keeps_faces(old @batch, @batch)
  claim every index, piece in old @batch.pieces {
    piece.is_crossed_by(pose.edge()) or @batch.pieces[index].is_only_moved_from(piece)
  }

  cuts = @batch.chop(pose.edge())
  for k, cut in cuts {
    invariant @pile.has_each_of(old @batch.pieces.size + k)

    @pile.divide(cut)
  }

  @glue.chop(@batch.pieces, pose.edge(), cuts)
  strokes.jolt(edit @batch, @glue, pose, is_drummed, edit @rng)
}

// ## What a tick promises

spec fn loses_no_food(before: Batch, after: Batch) -> Bool {
  after.weight == before.weight and after.pieces.size >= before.pieces.size
}

spec fn cuts_only_in_a_chop(before: Batch, after: Batch, motions: [Motion]) -> Bool {
  if every motion in motions { motion.stroke is not :chop } {
    after.pieces.size == before.pieces.size
      and every index, piece in before.pieces { after.pieces[index].is_shaped_like(piece) }
  }
}

spec fn chops_only_under_a_scraper(motions: [Motion]) -> Bool {
  every Batch.chop(_, edge) returned _ {
    any motion in motions {
      motion.stroke is :chop and identical(motion.pose.edge(), edge)
    }
  }
}

spec fn every_chop_reaches_the_food(motions: [Motion]) -> Bool {
  every motion in motions {
    motion.stroke is not :chop or Batch.chop(edge: motion.pose.edge()) called
  }
}

// The face that ends the tick on the steel gets one tick of the heat at that place, unless there's
// a puddle there.
spec fn browns_just_the_faces_on_the_steel(before: Batch, after: Batch, flame: Flame) -> Bool {
  after.pieces.size >= before.pieces.size and every index, piece in before.pieces {
    now = after.pieces[index]
    now.has_browned_from(piece, after.searing_at(now.body.at, flame))
  }
}

spec fn turns_over_only_in_the_air(before: Batch, after: Batch) -> Bool {
  after.pieces.size >= before.pieces.size and every index, piece in before.pieces {
    piece.body.is_flying() or after.pieces[index].body.down == piece.body.down
  }
}

spec fn every_chop_reaches_the_glue() -> Bool {
  after Batch.chop(_, edge) returned cuts { Glue.chop(edge: edge, cuts: cuts) called }
}

// It does what the wrist makes of this grip.
spec fn red_scraper_obeys(grip: Grip, motions: [Motion; 2]) -> Bool {
  Wrist.step.calls.size == 1
    and every Wrist.step(_, felt) returned made {
      identical(felt, grip) and identical(motions[0], made)
    }
}

spec fn moves_no_gravy_in_the_air(before: Batch, after: Batch) -> Bool {
  after.pieces.size >= before.pieces.size and every index, piece in before.pieces {
    if piece.body.is_flying() and after.pieces[index].body.is_flying() {
      after.pieces[index].gravy == piece.gravy
    }
  }
}

pub spec fn Kitchen.has_tasted_as_much_as(self, before: Kitchen) -> Bool {
  @batch.tasted == before.batch.tasted and @spoon.tastes_left() == before.spoon.tastes_left()
}

// The echo hears the red scraper once in each tick, and the blue one does what it says.
spec fn blue_scraper_echoes_the_red(motions: [Motion; 2]) -> Bool {
  Echo.follow.calls.size == 1
    and every Echo.follow(_, heard) returned echoed {
      identical(motions[0], heard) and identical(motions[1], echoed)
    }
}

// Whether each piece, or what's left of it, is as brown as it was and has the same face down, and
// each one that was in the air has the same gravy.
spec fn keeps_faces(before: Batch, after: Batch) -> Bool {
  after.pieces.size >= before.pieces.size and every index, piece in before.pieces {
    after.pieces[index].is_cooked_like(piece)
      and after.pieces[index].body.is_nudged_from(piece.body)
      and (after.pieces[index].gravy == piece.gravy or not piece.body.is_flying())
  }
}
