// What the page's text says about the world.
import ../kitchen/judge { Marks }
import ../kitchen/menu { Dish }
import ../kitchen/plate { Verdict }
import ../kitchen/request { Request }
import ../kitchen/spoon { Finding }
import ../rules/batch { Tally }
import ../rules/griddle { Flame }
import ../world { World }
import ./hints { Advice, Remark }

// `put_on` is what the whole ingredients weighed, and `weight` is what their pieces add up to now.
pub data Progress { marks: Marks, pieces: Int, put_on: Int, weight: Int, tasted: Int, gravy: Tally }

pub type Stage = cooking(Progress) | served(Verdict)

pub data Status {
  dish: Dish,
  request: Request,
  stage: Stage,
  flame: Flame,
  eggs_left: Int,
  ladles_left: Int,
  tastes_left: Int,
  finding: Finding?,
  has_cook: Bool,
}

pub fn status_of(world: World) -> Status {
  Status {
    dish: world.dish,
    request: world.request,
    stage: stage_of(world),
    flame: world.kitchen.flame,
    eggs_left: world.kitchen.eggs_left,
    ladles_left: world.kitchen.ladle.servings_left,
    tastes_left: world.kitchen.spoon.tastes_left(),
    finding: world.kitchen.spoon.finding,
    has_cook: world.cook is not none,
  }
}

fn stage_of(world: World) -> Stage {
  if world.is_serving and world.plate is some(plate) { return :served(plate.verdict) }
  pieces = world.kitchen.batch.pieces
  :cooking(Progress {
    marks: judge.mark(pieces, world.request),
    pieces: pieces.size,
    put_on: world.kitchen.batch.weight,
    weight: judge.weight_of(pieces),
    tasted: world.kitchen.batch.tasted,
    gravy: world.kitchen.batch.tally(),
  })
}

// Every milligram is shown, so that a reader can see that the weights add up.
pub fn in_grams(milligrams: Int) -> Text {
  "{milligrams / 1000}.{(milligrams % 1000).zero_pad(3)} g"
}

expect in_grams(412_030) == "412.030 g" and in_grams(0) == "0.000 g"

pub fn Status.hint(self) -> Text {
  if @stage is :served(verdict) { return remark_on(verdict.marks).words }
  match @finding {
    some(:marked(marks)) => remark_on(marks).words
    some(:nothing_to_taste) => Advice.chop_smaller.words
    none if @has_cook => Advice.cook_at_work.words
    none => Advice.how_to_play.words
  }
}

// The customer mentions whatever was worst.
fn remark_on(marks: Marks) -> Remark {
  worst = min(marks.size, min(marks.mixing, marks.browning))
  if marks.stars() == 5 { return :delighted }
  if marks.gravy < worst {
    return if marks.leans_wet { :too_wet } else { :too_dry }
  }

  if marks.size == worst { return :uneven }
  if marks.mixing == worst { :unmixed } else { :badly_browned }
}

expect remark_on(Marks { size: 90, mixing: 20, browning: 60, gravy: 100 }).words
  .starts_with("“Each spoonful")

expect remark_on(Marks { size: 90, mixing: 80, browning: 60, gravy: 100 }).words
  .starts_with("“I like it golden")

expect remark_on(Marks { size: 90, mixing: 80, browning: 90, gravy: 100 }).words
  .starts_with("“Niyamai")

test "the customer speaks of the gravy only below five stars, and if it's the lowest mark" {
  marks = Marks { size: 90, mixing: 90, browning: 75, gravy: 0 }
  expect remark_on(marks).words.contains("too dry")
  expect remark_on(Marks { ..marks, gravy: 74, leans_wet: true }).words.contains("too wet")
  expect remark_on(Marks { ..marks, gravy: 75 }).words.starts_with("“I like it golden")
  expect remark_on(Marks { size: 99, mixing: 99, browning: 99, gravy: 80 }).words
    .starts_with("“Niyamai")
}
