// The nest on its wall: the pegs that the player fixes, and the pieces that the crows work in.
import ./contact { Surroundings }
import ./pieces { Bird, Pieces, Spot, street_length }
import ./shape { Body, Dot, Kind, Pose }
import ./structure { bodies_of, body_of, is_clear_of_the_eggs }
import ./support { Cell, Holder, Joint, hold_by, slack_by }
import ./wall { Ledge }

pub const peg_supply = 3

// A mark counts as built once this many dots are near it.
const built_thickness = 10

pub type Nest {
  pub readonly ledge: Ledge,
  pub readonly pegs: List<Cell> = [],
  pub readonly pieces: Pieces,
}
  // There are only a few pegs, and none is where the crows build.
  claim @pegs.size <= peg_supply and every peg in @pegs { not wall.is_in_site(peg) }
  // Whatever hangs from a peg hangs from one that's really there.
  claim every joint in @pieces.joints {
    if joint.holder is :peg(cell) { @pegs.has(cell) }
  }
  // Nothing is built where the eggs go, or above there. So what bears an egg is really under it.
  claim every piece in @pieces.all {
    if piece.place is :nest(pose) { is_clear_of_the_eggs(body_of(piece.kind, pose)) }
  }

pub table PegRefusal | message: Str {
  off_the_wall       | "That isn't on the wall."
  in_the_nest        | "You can't put anything in their nest."
  taken              | "There's something there already."
  none_left          | "You have no pegs left, but you can pull one out."
}

pub fn Nest.new(ledge: Ledge) -> Nest { Nest { ledge, pieces: Pieces.new() } }

// Other modules move pieces through the nest, so that none can make a joint to a missing peg.
pub fn Nest.leave(edit self, kind: Kind, spot: Spot) -> Bool { @pieces.leave(kind, spot) }

pub fn Nest.slide(edit self, piece: Size, spot: Spot) { @pieces.slide(piece, spot) }

pub fn Nest.pick_up(edit self, piece: Size, bird: Bird) {
  // allow(slow-guard): it looks through three dozen pieces, once for each trip.
  @pieces.pick_up(piece, bird)
}

pub fn Nest.weave(edit self, piece: Size) { @pieces.weave(piece) }

pub fn Nest.surroundings(self) -> Surroundings {
  claim result.bodies == bodies_of(@pieces.all)

  var bodies = List<(Size, Body)>()
  for at, piece in @pieces.all {
    invariant bodies == bodies_of(@pieces.all[..at])

    if piece.place is :nest(pose) { bodies.push((at, Body(piece.kind, pose))) }
  }

  Surroundings { ledge: @ledge, pegs: @pegs, bodies }
}

fn Nest.has_piece_in(self, cell: Cell) -> Bool {
  @surroundings().bodies.any(((_, body)) => body.dots.any(dot => dot.cell() == cell))
}

// Returns how many dots of the nest are near each of the wall's marks.
pub fn Nest.thickness(self) -> List<Int> {
  dots = @surroundings().bodies.flat_map(((_, body)) => body.dots)
  wall.marks.map(mark => dots.count(dot => dot.distance(mark) <= 3))
}

pub fn Nest.built_marks(self) -> Int { @thickness().count(dots => dots >= built_thickness) }

pub fn Nest.peg_refusal(self, cell: Cell) -> PegRefusal? {
  if not wall.is_on_wall(cell) { return :off_the_wall }
  if @ledge.covers(cell) or @pegs.has(cell) { return :taken }
  if wall.is_in_site(cell) or @has_piece_in(cell) { return :in_the_nest }
  if @pegs.size >= peg_supply { :none_left } else { none }
}

// A new peg holds nothing until a crow uses it.
pub fn Nest.fix_peg(edit self, cell: Cell) {
  claim identical(@pieces, old @pieces)
  claim @pegs == if succeeds { old @pegs + [cell] } else { old @pegs }

  if @peg_refusal(cell) is some(refusal) { fail refusal }
  @pegs.push(cell)
}

pub fn Nest.pull_peg(edit self, cell: Cell) {
  claim every peg: Cell { @pegs.has(peg) == ((old @pegs).has(peg) and peg != cell) }
  claim @pieces.structure() == (old @pieces).structure().without([:peg(cell)])

  @tear_out([:peg(cell)], 0)
  @pegs.retain(peg => peg != cell)
}

// What falls is carried about `drift` columns along the street.
pub fn Nest.tear_out(edit self, gone: [Holder], drift: Int) {
  claim @pieces.structure() == (old @pieces).structure().without(gone)

  landings = List.filled_by(@pieces.all.size, at => {
    start = if @pieces.all[at].place is :nest(pose) { pose.middle() } else { wall.heart }
    within_street(start.cell().column + drift + drift * (at % 4) / 2)
  })

  @pieces.tear_out(gone, landings)
}

// There's a wall at each end of the street, which stops whatever gets that far.
pub fn within_street(column: Int) -> Spot { column.clamp(0, street_length - 1) }

// Returns how firmly a piece would be held in this position, or 0 if it wouldn't stay there.
pub fn Nest.hold_at(self, piece: Size, pose: Pose) -> Int {
  // It's the hold that the piece's joints would give it, by the tightest of them.
  spec under = @joints_at(piece, pose)
  spec links = @pieces.links
  claim (result > 0) == (under.size > 0)
  claim every tightest in under {
    if every joint in under { slack_by(links, tightest) <= slack_by(links, joint) } {
      result == hold_by(under, piece, slack_by(links, tightest))
    }
  }

  support.hold(@pieces.links, @joints_at(piece, pose))
}

// Returns the joints that would hold a piece in this position, or none if it wouldn't stay there.
fn Nest.joints_at(self, piece: Size, pose: Pose) -> List<Joint> {
  claim every joint in result {
    joint.piece == piece
      and joint.grip is not :woven
      and @pieces.can_hold(joint.holder)
      and if joint.holder is :peg(cell) { @pegs.has(cell) }
  }

  claim if result.size > 0 { is_clear_of_the_eggs(body_of(@pieces.all[piece].kind, pose)) }

  around = @surroundings()
  body = Body(@pieces.all[piece].kind, pose)
  if around.has_room_for(body) { around.joints_under(piece, body) } else { [] }
}

// Returns the position of the greatest hold, the earliest in a tie, or none if nothing holds.
pub fn best_of(holds: [Int]) -> Size? {
  claim (result is none) == every hold in holds { hold <= 0 }
  claim if result is some(best) {
    best < holds.size and holds[best] > 0 and every hold in holds { hold <= holds[best] }
  }

  best = try holds.find_max_by(hold => hold)
  if holds[best] > 0 { best } else { none }
}

// Ends a crow's work on the piece in its beak. The positions are all judged now, since a gust or
// the other crow may have changed the nest while it tried them.
pub fn Nest.keep_best(edit self, piece: Size, tried: [Pose], landing: Spot) {
  require piece < @pieces.all.size and @pieces.all[piece].place is :beak(_)
  claim @pieces.all.size == old @pieces.all.size
  claim match @pieces.all[piece].place {
    :nest(kept) => tried.has(kept) and (old self).hold_at(piece, kept) > 0 and every pose in tried {
      (old self).hold_at(piece, pose) <= (old self).hold_at(piece, kept)
    }
    :street(spot) => spot == landing
      and every pose in tried { (old self).hold_at(piece, pose) <= 0 }
    :beak(_) => false
  }

  // The piece really gets the joints that it was judged by.
  claim if @pieces.all[piece].place is :nest(kept) {
    (old @pieces.joints + (old self).joints_at(piece, kept)).is_prefix_of(@pieces.joints)
  }

  // New joints are ordinary, even on a piece that's been woven.
  claim support.weaves_nothing_new(old @pieces.joints, @pieces.joints)

  // Building never knocks another piece out of its place.
  claim every at, other in old @pieces.all { at == piece or @pieces.all[at] == other }
  claim (old @pieces).structure().is_part_of(@pieces.structure())
  claim @pieces.is_built_in(piece) or @pieces.structure() == (old @pieces).structure()

  best = best_of(tried.map(pose => @hold_at(piece, pose))) else return @pieces.drop(piece, landing)
  pose = tried[best]
  over = @surroundings().joints_over(piece, Body(@pieces.all[piece].kind, pose))

  // allow(slow-guard): a piece has only a few joints, and they're checked once for each trip.
  @pieces.build_in(piece, pose, @joints_at(piece, pose), over)
}
