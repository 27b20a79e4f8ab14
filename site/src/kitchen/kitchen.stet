// One dish as it cooks: the food, the flame and the two scrapers.
import random { Rng }
import ../rules/batch { Batch }
import ../rules/griddle { Flame }
import ./blade { Motion }
import ./echo { Echo }
import ./pile { Pile }
import ./strokes
import ./wrist { Grip, Wrist }

// `motions` has what the leading scraper did in the last tick, and then what the other did.
pub type Kitchen {
  pub readonly batch: Batch,
  pub readonly pile: Pile,
  pub readonly motions: [Motion; 2],
  pub flame: Flame = :medium,
  wrist: Wrist,
  echo: Echo,
  rng: Rng,
}

pub fn Kitchen.new(take batch: Batch, seed: u64) -> Kitchen {
  var pile = Pile()
  for index in 0..batch.pieces.size { pile.put_on_top(index) }
  at_rest = Motion { pose: Wrist().pose }
  Kitchen {
    batch,
    pile,
    motions: [at_rest, at_rest.mirrored()],
    wrist: Wrist(),
    echo: Echo(at_rest),
    rng: random.new(seed),
  }
}

pub fn Kitchen.step(edit self, grip: Grip) {
  lead = @wrist.step(grip)
  motions = [lead, @echo.follow(lead)]
  for motion in motions { @apply(motion) }
  @motions = motions

  @move_pieces()
  @pile.settle(edit @batch)
  @batch.cook(@flame)
}

fn Kitchen.apply(edit self, motion: Motion) {
  match motion.stroke {
    :idle => {}
    :chop => {
      for cut in @batch.chop(motion.pose.edge()) { @pile.divide(cut) }
      strokes.jolt(edit @batch, motion.pose, edit @rng)
    }
    :scrape(travel) => strokes.push(edit @batch, motion.pose, travel)
    :toss(velocity) => strokes.toss(edit @batch, motion.pose, velocity, edit @rng)
  }
}

fn Kitchen.move_pieces(edit self) {
  for index in 0..@batch.pieces.size {
    var body = @batch.pieces[index].body
    body.advance(@batch.pieces[index].reach * 0.8)
    @batch.move(index, body)
  }
}
