// Judges play by the spec's rules, from where the pieces lie on the griddle. It doesn't ask a piece
// whether it's crossed or on the steel, since those are the answers that the proofs have to trust.
import ../rules/batch { Batch }
import ../rules/body { Face }
import ../rules/griddle { Flame, heat_at }
import ../rules/piece { Piece, charcoal, cooked_through }
import ../rules/plane { Vec, vec }
import ./blade { Motion, Pose, half_length }
import ./glue { Bond }
import ./kitchen { Kitchen }
import ./polygons { area_of, clip, contains, distance_between }

// Outlines are rounded to 0.01 mm, so a case that's this close may go either way.
const slack_mm = 0.1
const slack_area = 1.0

// It counts what it has seen, so that a test can tell that its play put each rule to work.
pub data Referee {
  cuts: Int = 0,
  flips: Int = 0,
  browned: Int = 0,
  shielded: Int = 0,
  at_rim: Int = 0,
  stuck: Int = 0,
  carried: Int = 0,
  severed: Int = 0,
  cut_adrift: Int = 0,
  torn: Int = 0,
  wet_cuts: Int = 0,
  puddled: Int = 0,
  soaked: Int = 0,
  dried: Int = 0,
  shared: Int = 0,
  tasted: Int = 0,
  tasted_glued: Int = 0,
}

// ## A stroke

pub fn Referee.watch_stroke(edit self, before: [Piece], motion: Motion, after: [Piece]) {
  var next_new = before.size
  for index, whole in before {
    if after[index].outline == whole.outline {
      expect after[index].weight == whole.weight and have_same_faces(after[index], whole)
      expect after[index].gravy == whole.gravy
      expect motion.stroke != :chop or not is_cut_by(motion.pose, whole, doubt: -1)
    } else {
      expect motion.stroke == :chop and motion.pose.lift == 0.0
      expect is_cut_by(motion.pose, whole, doubt: 1)
      check_parts(whole, motion.pose, after[index], after[next_new])
      next_new += 1
      @cuts += 1
      if whole.gravy > 0 { @wet_cuts += 1 }
    }
  }

  expect after.size == next_new
}

fn have_same_faces(a: Piece, b: Piece) -> Bool {
  a.body.down == b.body.down and Face.all.all(face => a.browning(face) == b.browning(face))
}

// A place as the scraper sees it, with its edge along the x axis.
fn place_from(pose: Pose, place: Vec) -> Vec {
  along = vec(pose.angle.cos(), pose.angle.sin())
  vec(along.dot(place - pose.at), along.cross(place - pose.at))
}

fn seen_from(pose: Pose, piece: Piece) -> List<Vec> {
  piece.corners().map(corner => place_from(pose, corner))
}

fn halves_of(shape: [Vec]) -> (List<Vec>, List<Vec>) {
  (clip(shape, vec(0, 0), vec(1, 0)), clip(shape, vec(0, 0), vec(-1, 0)))
}

// `doubt` is 1.0 to count the close cases in, and -1.0 to leave them out.
fn is_cut_by(pose: Pose, piece: Piece, doubt: F64 = 0.0) -> Bool {
  (right, left) = halves_of(seen_from(pose, piece))
  not piece.body.is_flying()
    and min(area_of(right), area_of(left)) >= 70.0 - doubt * slack_area
    and right.all(corner => corner.y > 1e-9 or corner.x.abs() <= half_length + doubt * slack_mm)
}

fn check_parts(whole: Piece, pose: Pose, first: Piece, second: Piece) {
  expect first.weight + second.weight == whole.weight and first.gravy + second.gravy == whole.gravy
  expect F64(first.gravy).is_near(F64(whole.gravy * first.weight) / F64(whole.weight), 1.0)
  (right, left) = halves_of(seen_from(pose, whole))

  // A piece that's upside down is a mirror image of its outline.
  (on_right, on_left) = if whole.body.down == :back { (first, second) } else { (second, first) }
  for (part, half, side) in [(on_right, right, 1.0), (on_left, left, -1.0)] {
    expect part.food == whole.food and have_same_faces(part, whole)
    expect seen_from(pose, part).all(corner => corner.y * side > -slack_mm)
    expect area_of(part.corners()).is_near(area_of(half), 2.0 * slack_area)
    expect part.area().is_near(area_of(half), 2.0 * slack_area)
  }
}

// ## The rest of a tick

// `lying` has the pieces as the tick began.
pub fn Referee.watch_turns(edit self, lying: [Piece], struck: [Piece], after: [Piece]) {
  expect after.size == struck.size
  for index, piece in after {
    expect piece.outline == struck[index].outline and piece.weight == struck[index].weight
    if piece.body.down != struck[index].body.down {
      // A tick ago it was above the griddle, and was already showing its other face.
      expect lying[index].body.height() > 0.0
      expect lying[index].body.facing() * piece.body.facing() > 0.0
      @flips += 1
    }
  }
}

// The steel is 580 by 400 mm, and its corners are rounded by 13.
pub fn Referee.watch_rim(edit self, pieces: [Piece]) {
  for piece in pieces {
    for corner in piece.corners() {
      outward = (corner.abs() - vec(277, 187)).max(vec(0, 0)).length()
      expect corner.is_finite() and outward <= 13.0
      if outward > 8.0 { @at_rim += 1 }
    }
  }
}

// `order` is the one that the pieces are drawn in, from the lowest up.
pub fn Referee.watch_browning(
  edit self,
  before: [Piece],
  after: [Piece],
  order: [Size],
  flame: Flame,
  puddles: [Size],
) {
  var hidden = Set<(Int, Int)>(), below = List<List<Vec>>()
  for index in order {
    piece = after[index]
    var gain = 0
    if not piece.body.is_flying() {
      (shape, heat) = (piece.corners(), heat_at(piece.body.at, flame))
      spots = spots_in(shape)
      is_on_others = if spots.is_empty() {
        below.any(lower => contains(lower, piece.body.at))
      } else {
        spots.count(spot => hidden.has(spot)) * 2 > spots.size
      }

      if heat > 0 {
        if is_on_others {
          @shielded += 1
        } else if gravy_under(piece, puddles) > 0 {
          @puddled += 1
        } else {
          gain = heat
          @browned += 1
        }
      }

      for spot in spots { hidden.add(spot) }
      below.push(shape)
    }

    underside: Face = if piece.body.facing() > 0.0 { :back } else { :front }
    for face in Face.all {
      expected = before[index].browning(face) + if face == underside { gain } else { 0 }
      expect piece.browning(face) == min(expected, charcoal)
    }
  }
}

// Cover is measured at spots that are 4 mm apart.
fn spots_in(shape: [Vec]) -> List<(Int, Int)> {
  var low = shape[0], high = shape[0], spots = List<(Int, Int)>()
  for corner in shape { (low, high) = (low.min(corner), high.max(corner)) }
  for x in (low.x / 4.0).ceil().to_int_clamped() * 4..=high.x.floor().to_int_clamped() by 4 {
    for y in (low.y / 4.0).floor().to_int_clamped() * 4 + 2..=high.y.floor().to_int_clamped() by 4 {
      if contains(shape, vec(F64(x), F64(y))) { spots.push((x, y)) }
    }
  }

  spots
}

// Pieces that stay down keep their order, and one that has just landed is on top of them.
pub fn check_layers(before: [Piece], order_before: [Size], after: [Piece], order: [Size]) {
  expect order.sorted() == List.filled_by(after.size, index => index)
  down = order.filter(index => index < before.size and not after[index].body.is_flying())
  stayed = order_before.filter(
    index => not before[index].body.is_flying() and not after[index].body.is_flying()
  )
  expect down[..stayed.size] == stayed
}

// ## The gravy

// `puddles` has the milligrams on each square centimeter of the steel, in rows from the far left.
fn gravy_under(piece: Piece, puddles: [Size]) -> Int {
  square = (piece.body.at + vec(290, 200)) / 10.0
  puddles[square.y.floor().to_int_clamped() * 58 + square.x.floor().to_int_clamped()]
}

// `before` is as the strokes left it. Gravy spreads before it's soaked up, so a piece may find some
// that wasn't under it a tick ago, and may take the last of it.
pub fn Referee.watch_gravy(edit self, before: Batch, after: Batch, order: [Size], flame: Flame) {
  in_food = after.pieces.sum(piece => piece.gravy) + before.tasted_gravy
  expect after.poured == before.poured
  expect after.poured == in_food + after.puddles.cells.sum() + after.boiled_off
  expect after.boiled_off == before.boiled_off
    or (flame != :off and after.boiled_off > before.boiled_off)
  if after.poured == 0 { return }

  var is_touched = List.filled(after.pieces.size, false)
  for (upper, lower) in touching(after.pieces, order) {
    (is_touched[upper], is_touched[lower]) = (true, true)
  }

  for index, piece in after.pieces {
    gain = piece.gravy - before.pieces[index].gravy
    if gain == 0 { continue }
    expect not piece.body.is_flying()
    if is_touched[index] {
      @shared += 1
    } else if gain > 0 {
      expect is_beside_gravy(piece, before.puddles.cells) and piece.gravy * 2 <= piece.weight
      @soaked += 1
    } else {
      expect heat_at(piece.body.at, flame) > 0
      @dried += 1
    }
  }
}

fn is_beside_gravy(piece: Piece, puddles: [Size]) -> Bool {
  for square, milligrams in puddles {
    middle = vec(F64(square % 58), F64(square / 58)) * 10.0 - vec(285, 195)
    if milligrams > 0 and (middle - piece.body.at).length() < 30.0 { return true }
  }

  false
}

// ## A taste

// It knows a piece by what it is and where it lies, since a taste changes the indexes.
pub fn Referee.watch_taste(edit self, before: Kitchen, after: Kitchen) {
  from_the_top = in_pile(before).reversed()
  bites = from_the_top.filter(
    piece => piece.weight <= 650 * piece.food.thickness and piece.body.support is not :air(_)
  )
  if bites.is_empty() or before.spoon.eaten.size == 3 {
    expect after.batch == before.batch and in_pile(after) == in_pile(before)
    expect glued(after) == glued(before) and after.spoon.eaten.size == before.spoon.eaten.size
    return
  }

  bite = bites.sorted_by(piece => piece.body.at.length())[0]
  expect in_pile(after) == in_pile(before).filter(piece => piece != bite)
  expect after.batch.pieces == before.batch.pieces.filter(piece => piece != bite)
  expect glued(after) == glued(before).filter(((egg, other, _)) => egg != bite and other != bite)
  expect after.batch.tasted == before.batch.tasted + bite.weight
  expect after.batch.weight == after.batch.tasted + after.batch.pieces.sum(piece => piece.weight)
  expect after.batch.tally() == before.batch.tally()
  @tasted += 1
  if after.glue.bonds.size < before.glue.bonds.size { @tasted_glued += 1 }
}

fn in_pile(kitchen: Kitchen) -> List<Piece> {
  kitchen.pile.order.map(index => kitchen.batch.pieces[index])
}

fn glued(kitchen: Kitchen) -> List<(Piece, Piece, F64)> {
  pieces = kitchen.batch.pieces
  kitchen.glue.bonds.map(bond => (pieces[bond.egg], pieces[bond.other], bond.length))
}

// ## The glue

// Egg that's setting sticks to each loose piece that it touches, until it's stuck to three.
// Nothing else sticks. `before` and `held` are the pieces and the bonds as the strokes left them.
pub fn Referee.watch_sticking(
  edit self,
  before: [Piece],
  held: [Bond],
  after: [Piece],
  order: [Size],
  bonds: [Bond],
) {
  is_setting = before.map(piece => piece.food == :egg and piece.doneness * 2 / cooked_through == 1)
  var offers = Set<(Size, Size)>()
  if is_setting.has(true) {
    for (upper, lower) in touching(after, order) {
      if is_setting[upper] { offers.add((upper, lower)) }
      if is_setting[lower] { offers.add((lower, upper)) }
    }
  }

  var counts = List.filled(after.size, 0)
  were_held = Set.of(held.map(bond => (bond.egg, bond.other)))
  for bond in bonds {
    counts[bond.egg] += 1
    counts[bond.other] += 1
    if were_held.has((bond.egg, bond.other)) { continue }
    expect offers.has((bond.egg, bond.other))
    @stuck += 1
  }

  for (egg, other) in offers { expect counts[egg] == 3 or counts[other] > 0 }
}

// A bond to a piece that's cut goes on, between parts that are on one side of the blade, unless
// those are over 4 mm apart. Any other is severed just if a chop comes between the two centers.
pub fn Referee.watch_severing(
  edit self,
  before: [Piece],
  held: [Bond],
  motion: Motion,
  after: [Piece],
  bonds: [Bond],
) {
  // For each piece, the index of the one that it was part of.
  wholes = List.filled_by(before.size, k => k)
  were_cut = wholes.filter(k => after[k].outline != before[k].outline)
  origins = wholes + were_cut

  var kept = 0
  for bond in held {
    is_cut = were_cut.has(bond.egg) or were_cut.has(bond.other)
    if motion.stroke == :chop and not is_cut and is_parted_by(motion.pose, bond, before) {
      @severed += 1
      continue
    }

    if bonds.get(kept) is some(heir)
        and (origins[heir.egg], origins[heir.other]) == (bond.egg, bond.other) {
      expect not is_cut
        or (not is_parted_by(motion.pose, heir, after) and gap_of(heir, after) <= 4.0)
      kept += 1
    } else {
      expect is_cut
        and heirs_of(bond, origins)
          .any(heir => not is_parted_by(motion.pose, heir, after) and gap_of(heir, after) > 4.0)
      @cut_adrift += 1
    }
  }

  expect bonds.size == kept
}

// Each way that a bond could join the parts of its two pieces.
fn heirs_of(bond: Bond, origins: [Int]) -> List<Bond> {
  parts = List.filled_by(origins.size, k => k)
  others = parts.filter(k => origins[k] == bond.other)
  parts
    .filter(k => origins[k] == bond.egg)
    .flat_map(egg => others.map(other => Bond { ..bond, egg, other }))
}

fn gap_of(bond: Bond, pieces: [Piece]) -> F64 {
  distance_between(pieces[bond.egg].corners(), pieces[bond.other].corners())
}

// No bond ends a tick lying across more than 4 mm. Any other holds, unless the strokes jerked its
// centers 22 mm out of place. `before` and `held` are as the strokes left them.
pub fn Referee.watch_tearing(
  edit self,
  before: [Piece],
  held: [Bond],
  after: [Piece],
  bonds: [Bond],
) {
  for bond in bonds {
    expect after[bond.egg].body.is_flying() or gap_of(bond, after) <= 4.0
  }

  for bond in held {
    strain = (before[bond.egg].body.at - before[bond.other].body.at).length() - bond.length
    if bonds.has(bond) or strain.abs() >= 22.0 { continue }
    expect not after[bond.egg].body.is_flying() and gap_of(bond, after) > 4.0
    @torn += 1
  }
}

fn is_parted_by(pose: Pose, bond: Bond, pieces: [Piece]) -> Bool {
  egg = place_from(pose, pieces[bond.egg].body.at)
  other = place_from(pose, pieces[bond.other].body.at)
  egg.y * other.y < 0.0 and egg.mix(other, egg.y / (egg.y - other.y)).x.abs() < half_length
}

// Glued pieces leave the steel, rise, turn over and land together.
pub fn Referee.watch_clumps(edit self, pieces: [Piece], bonds: [Bond]) {
  for bond in bonds {
    (egg, other) = (pieces[bond.egg].body, pieces[bond.other].body)
    expect egg.height() == other.height() and egg.facing().abs() == other.facing().abs()
    if egg.is_flying() { @carried += 1 }
  }
}

// Each piece, with each of those that it lies directly on.
fn touching(pieces: [Piece], order: [Size]) -> Set<(Size, Size)> {
  var pairs = Set<(Size, Size)>(), tops = Map<(Int, Int), Size>(), below = List<Size>()
  for index in order {
    if pieces[index].body.is_flying() { continue }
    spots = spots_in(pieces[index].corners())
    for spot in spots {
      if tops.get(spot) is some(lower) { pairs.add((index, lower)) }
      tops[spot] = index
    }

    if spots.is_empty()
        and below.last_where(k => contains(pieces[k].corners(), pieces[index].body.at))
          is some(lower) {
      pairs.add((index, lower))
    }

    below.push(index)
  }

  pairs
}
