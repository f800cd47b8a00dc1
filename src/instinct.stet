// Where a crow thinks of putting a piece. These are only guesses, which the nest then judges.
import math { pi }
import random { Rng }
import ./contact { Surroundings }
import ./nest { Nest }
import ./shape { Body, Dot, Kind, Pose, middle_of }
import ./wall

pub const tries_per_piece = 5

// How many positions a crow glances at before it gives up looking for one that touches something.
const glances = 8

// How far from a gap, in dots, a crow looks for something to hook or tie a piece to.
const reach = 18

const hanger_height = 10.0

// Returns the positions that a crow will try, which are all around one gap in the nest.
pub fn positions_to_try(site: Nest, piece: Size, edit rng: Rng) -> List<Pose> {
  around = site.surroundings()
  gap = choose_gap(site, edit rng)
  kind = site.pieces.all[piece].kind
  var poses = List<Pose>()
  for _ in 0..tries_per_piece { poses.push(likely_pose(around, kind, piece, gap, edit rng)) }
  poses
}

// The thinner a part of the cup is, the likelier a crow is to work on it.
fn choose_gap(site: Nest, edit rng: Rng) -> Dot {
  weights = site.thickness().map(dots => 1.0 / F64(dots + 6).powi(2))
  wall.marks[rng.weighted(weights) else panic("every weight is positive")]
}

fn likely_pose(around: Surroundings, kind: Kind, piece: Size, gap: Dot, edit rng: Rng) -> Pose {
  for _ in 1..glances {
    body = Body(kind, guess(around, kind, piece, gap, edit rng))
    if around.has_room_for(body) and around.is_touched_by(body) { return body.pose }
  }

  guess(around, kind, piece, gap, edit rng)
}

fn guess(around: Surroundings, kind: Kind, piece: Size, gap: Dot, edit rng: Rng) -> Pose {
  length = if kind is :hanger { hanger_height } else { F64(14 + piece % 5) }
  wants_a_catch = match kind {
    :hanger => rng.chance(0.8)
    :twig => false
    :string => true
  }

  if wants_a_catch and choose_catch(around, gap, edit rng) is some(from) {
    return Pose { from, to: step(from, bearing(from, gap) + wobble(edit rng), length) }
  }

  // A twig lies along the side of the cup, and so does a hanger's bar.
  outward = bearing(wall.heart, gap)
  turn = if rng.chance(0.5) { pi } else { 0.0 }
  angle = outward + turn + wobble(edit rng) + if kind is :hanger { 0.0 } else { pi / 2.0 }
  middle = step(gap, outward, 7.0 * rng.float()).moved(rng.between(-4, 4), 0)
  from = step(middle, angle, -length / 2.0)
  lowered(around, kind, Pose { from, to: step(from, angle, length) })
}

// Picks a peg or a dot of the nest that's within reach of the gap.
fn choose_catch(around: Surroundings, gap: Dot, edit rng: Rng) -> Dot? {
  pegs = around.pegs.map(peg => middle_of(peg)).filter(dot => dot.distance(gap) <= reach)
  dots = around.bodies.flat_map(((_, body)) => body.dots).filter(dot => dot.distance(gap) <= reach)
  if dots.is_empty() or rng.chance(0.35) {
    rng.choice(pegs) else rng.choice(dots)
  } else {
    rng.choice(dots)
  }
}

// Lets a piece down a little way, until it meets something.
fn lowered(around: Surroundings, kind: Kind, pose: Pose) -> Pose {
  for down in 0..6 {
    if around.is_touched_by(Body(kind, pose.moved(0, down))) { return pose.moved(0, down) }
  }

  pose
}

fn bearing(from: Dot, to: Dot) -> F64 { F64(to.y - from.y).atan2(F64(to.x - from.x)) }

fn wobble(edit rng: Rng) -> F64 { 1.4 * (rng.float() - 0.5) }

fn step(from: Dot, angle: F64, length: F64) -> Dot {
  from.moved(whole(length * angle.cos()), whole(length * angle.sin()))
}

fn whole(dots: F64) -> Int {
  dots.round().to_int() else panic("a piece is only a few dots long")
}
