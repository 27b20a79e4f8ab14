// Egg sticks to whatever it touches while it sets, and holds on until it's chopped or torn away.
import ../rules/batch { Batch, Cut, renumbered }
import ../rules/body { Body, Flight }
import ../rules/gap { gap_between }
import ../rules/piece { Edge, Piece, cooked_through }
import ../rules/plane { Vec, vec }
import ./pile { Contact }

// An egg sticks to no more once it has this many bonds, which keeps clumps small.
const most_bonds = 3

// A bond tears if it's stretched or squeezed by this many millimeters.
const tearing_strain = 22.0

// The most bare steel that a bond can span, in millimeters from outline to outline.
const widest_gap = 4.0

// `length` is how far apart the two centers were when they stuck.
pub data Bond { egg: Size, other: Size, length: F64 }

pub type Glue { pub readonly bonds: List<Bond> = [] }

pub fn Glue.new() -> Glue { Glue {} }

// Raw egg is too runny to hold anything, and egg that has set is too dry.
fn is_tacky(piece: Piece) -> Bool {
  piece.food == :egg and cooked_through / 2 <= piece.doneness < cooked_through
}

pub fn Glue.stick(edit self, pieces: [Piece], contacts: [Contact]) {
  claim if every bond in old @bonds { bond.can_reach(pieces) } {
    every bond in @bonds { bond.can_reach(pieces) }
  }

  var bond_counts = List.filled(pieces.size, 0)
  for bond in @bonds { bond.count_in(edit bond_counts) }

  for contact in contacts {
    for (egg, other) in [(contact.lower, contact.upper), (contact.upper, contact.lower)] {
      if is_tacky(pieces[egg]) and bond_counts[egg] < most_bonds and bond_counts[other] == 0 {
        bond = Bond { egg, other, length: spacing(pieces, egg, other) }
        if not bond.can_reach(pieces) { continue }  // The pile's contacts aren't proved to touch.
        bond.count_in(edit bond_counts)
        @bonds.push(bond)
      }
    }
  }
}

fn Bond.count_in(self, edit bond_counts: [Int]) {
  bond_counts[@egg] += 1
  bond_counts[@other] += 1
}

fn Bond.holds(self, index: Size) -> Bool { @egg == index or @other == index }

// In the air, each piece of a clump turns over by itself, so the gap only counts once they're down.
pub fn Bond.can_reach(self, pieces: [Piece]) -> Bool {
  (egg, other) = (pieces[@egg], pieces[@other])
  egg.body.is_flying()
    or other.body.is_flying()
    or gap_between(egg.corners(), other.corners()) <= widest_gap
}

fn spacing(pieces: [Piece], a: Size, b: Size) -> F64 {
  (pieces[a].body.at - pieces[b].body.at).length()
}

// Drops the bonds that lie across too wide a gap.
pub fn Glue.tear(edit self, pieces: [Piece]) {
  claim identical(@bonds, (old @bonds).filter(bond => bond.can_reach(pieces)))

  @bonds.retain(bond => bond.can_reach(pieces))
}

// Lets go of a piece that was tasted. Every other bond holds the same two pieces as it did.
pub fn Glue.remove(edit self, tasted: Size) {
  @bonds.retain(bond => not bond.holds(tasted))
  for edit bond in @bonds {
    (bond.egg, bond.other) = (renumbered(bond.egg, tasted), renumbered(bond.other, tasted))
  }
}

// A bond to a piece that was cut goes to the part on its own side of the edge, if it can reach
// that, and any that runs under the edge is severed.
pub fn Glue.chop(edit self, pieces: [Piece], edge: Edge, cuts: [Cut]) {
  // Rule 5: a chop drops each bond that's found under its edge.
  claim every bond in @bonds { not bond.runs_under(edge, pieces) }
  claim if cuts.is_empty() {
    identical(@bonds, (old @bonds).filter(bond => not bond.runs_under(edge, pieces)))
  }

  for cut in cuts {
    for edit bond in @bonds {
      if not bond.holds(cut.first) { continue }
      if bond.egg == cut.first {
        bond.egg = part_beside(pieces, edge, cut, bond.other)
      } else {
        bond.other = part_beside(pieces, edge, cut, bond.egg)
      }

      bond.length = spacing(pieces, bond.egg, bond.other)
    }
  }

  // This can't wait for the end of the tick, since the chop is about to throw whatever is glued.
  @bonds.retain(bond => not bond.holds_a_part(cuts) or bond.can_reach(pieces))
  @bonds.retain(bond => not bond.runs_under(edge, pieces))
}

fn Bond.holds_a_part(self, cuts: [Cut]) -> Bool {
  cuts.any(cut => @holds(cut.first) or @holds(cut.second))
}

// Whether the edge comes between the centers of the two pieces.
pub fn Bond.runs_under(self, edge: Edge, pieces: [Piece]) -> Bool {
  link = Edge { from: pieces[@egg].body.at, to: pieces[@other].body.at }
  straddles(link, edge) and straddles(edge, link)
}

// The part that's on the same side of the edge as the center of `partner`.
fn part_beside(pieces: [Piece], edge: Edge, cut: Cut, partner: Size) -> Size {
  link = Edge { from: pieces[cut.first].body.at, to: pieces[partner].body.at }
  if straddles(link, edge) { cut.second } else { cut.first }
}

// Whether the ends of `ends` are on opposite sides of the line through `line`.
fn straddles(ends: Edge, line: Edge) -> Bool {
  span = line.to - line.from
  span.cross(ends.from - line.from) * span.cross(ends.to - line.from) < 0.0
}

// For each piece, the direction of the egg that holds it, or zero.
pub fn Glue.bearings(self, pieces: [Piece]) -> List<Vec> {
  var bearings = List.filled(pieces.size, vec(0, 0))
  for bond in @bonds {
    bearings[bond.other] =
      (pieces[bond.egg].body.at - pieces[bond.other].body.at).normalize_or_zero()
  }

  bearings
}

// Throws a piece and all that's glued to it on one flight, so that they turn over and land
// together.
pub fn Glue.launch(self, edit batch: Batch, index: Size, velocity: Vec, spin: F64, flight: Flight) {
  proved require flight.elapsed == 0.0
  claim batch.is_nudged_from(old batch)

  for member in @clump_of(index) {
    var body = batch.pieces[member].body
    body.launch(velocity, spin, flight)
    batch.move(member, body)
  }
}

// A piece, and all that bonds join it to, directly or through others.
fn Glue.clump_of(self, index: Size) -> List<Size> {
  var clump: List<Size> = [index], searched = 0
  while searched < clump.size {
    member = clump[searched]
    for bond in @bonds {
      if not bond.holds(member) { continue }
      partner = if bond.egg == member { bond.other } else { bond.egg }
      if not clump.has(partner) { clump.push(partner) }
    }

    searched += 1
  }

  clump
}

// Makes glued pieces move together.
pub fn Glue.hold(edit self, edit batch: Batch) {
  claim batch.is_nudged_from(old batch)

  @bonds.retain(
    bond => (spacing(batch.pieces, bond.egg, bond.other) - bond.length).abs() < tearing_strain
  )
  for bond in @bonds {
    (egg, other) = (batch.pieces[bond.egg].body, batch.pieces[bond.other].body)
    span = other.at - egg.at
    pull = span.normalize_or_zero() * ((span.length() - bond.length) / 2.0)
    shared = (egg.velocity + other.velocity) / 2.0
    batch.move(bond.egg, held(egg, pull, shared))
    batch.move(bond.other, held(other, pull * -1.0, shared))
  }
}

// A glued piece doesn't slump. It would drag the heap that it's sliding off, and never get down.
fn held(body: Body, pull: Vec, velocity: Vec) -> Body {
  Body { ..body, at: body.at + pull, velocity, spin: 0, loose_ticks: 0 }
}
