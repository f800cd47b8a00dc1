// What stands in the nest, and what a fall or a gust leaves of it. This is the rules in slow, plain
// words for claims to use. None of it runs, and it mustn't share its reasoning with the code.
part proofs/structure

import ./pieces { Piece }
import ./shape { Body, Dot, Kind, Pose }
import ./support {
  Cell, Chain, Holder, Joint, goes_through, hangs_within, has_chain, is_chain, slack_of, withstands,
}
import ./wind { Gust, Side }

// `bodies` has the pieces in the nest, by their numbers. The street and the beaks are left out.
pub spec data Structure { bodies: List<(Size, Body)>, joints: List<Joint> }

// A piece's shape is taken as given.
pub spec fn body_of(kind: Kind, pose: Pose) -> Body {
  opaque

  if Body(kind, pose) returns body { return body }
  Body { kind, pose, dots: [] }
}

pub spec fn bodies_of(all: [Piece]) -> [(Size, Body)] {
  claim every (piece, body) in result {
    piece < all.size and all[piece].place is :nest(pose) and body == body_of(all[piece].kind, pose)
  }

  claim every at, each in all {
    if each.place is :nest(_) {
      any (piece, _) in result { piece == at }
    }
  }

  last = all.last() else return []
  earlier = bodies_of(all[..all.size - 1])
  if last.place is :nest(pose) {
    earlier + [(all.size - 1, body_of(last.kind, pose))]
  } else {
    earlier
  }
}

pub spec fn Structure.has(self, piece: Int) -> Bool {
  any (each, _) in @bodies { each == piece }
}

pub spec fn uncut(joints: [Joint], gone: [Holder]) -> [Joint] {
  joints.filter(joint => not gone.has(joint.holder) and not gone.has(:piece(joint.piece)))
}

// What's left when these pieces or pegs come away: just what still has a chain.
pub spec fn Structure.without(self, gone: [Holder]) -> Structure {
  left = uncut(@joints, gone)
  Structure {
    bodies: @bodies.filter(((piece, _)) => has_chain(left, piece)),
    joints: left.filter(joint => {
      has_chain(left, joint.piece) and if joint.holder is :piece(holder) { has_chain(left, holder) }
    }),
  }
}

// What becomes of a joint when this piece is woven.
pub spec fn woven_joint(joint: Joint, piece: Size) -> Joint {
  is_loose = joint.grip is :resting | :leaning and joint.holder is :peg(_) | :piece(_)
  if joint.piece == piece and is_loose { Joint { ..joint, grip: :woven } } else { joint }
}

pub spec fn Structure.can_weave(self, piece: Size) -> Bool {
  any joint in @joints { woven_joint(joint, piece) != joint }
}

pub spec fn Structure.woven(self, piece: Size) -> Structure {
  Structure { bodies: @bodies, joints: @joints.map(joint => woven_joint(joint, piece)) }
}

// Whether no dot in its row is upwind of this one.
pub spec fn is_in_front(bodies: [(Size, Body)], dot: Dot, from: Side) -> Bool {
  every (_, body) in bodies {
    every other in body.dots {
      other.y != dot.y or if from is :west { dot.x <= other.x } else { dot.x >= other.x }
    }
  }
}

pub spec fn Structure.pull_on(self, body: Body, gust: Gust) -> Int {
  is_exposed = body.dots.count(dot => is_in_front(@bodies, dot, gust.from)) >= 2
  if is_exposed { gust.force } else { gust.force - 3 }
}

pub spec fn Structure.gives_way(self, piece: Size, body: Body, gust: Gust) -> Bool {
  not withstands(@joints, piece, @pull_on(body, gust))
}

pub spec fn Structure.stripped_by(self, gust: Gust) -> [Holder] {
  @bodies
    .filter(((piece, body)) => @gives_way(piece, body, gust))
    .map(((piece, _)) => Holder.piece(piece))
}

pub spec fn Structure.after(self, gust: Gust) -> Structure { @without(@stripped_by(gust)) }

pub spec fn Structure.after_any(self, gust: Gust?) -> Structure {
  if gust is some(blowing) { @after(blowing) } else { self }
}

// Whether every piece along a chain can stand this pull.
pub spec fn is_firm_chain(joints: [Joint], piece: Int, chain: [Joint], pull: Int) -> Bool {
  is_chain(joints, piece, chain) and every joint in chain { withstands(joints, joint.piece, pull) }
}

pub spec fn Structure.has_firm_chain(self, piece: Int, pull: Int) -> Bool {
  any chain: Chain { is_firm_chain(@joints, piece, chain.joints, pull) }
}

// The eggs' places span these dots, and the floor of the cup is at 31.
pub spec fn is_clear_of_the_eggs(body: Body) -> Bool {
  every dot in body.dots { dot.y > 31 or dot.x < 36 or dot.x > 52 }
}

// Whether part of this piece is close under an egg's place.
pub spec fn is_under(body: Body, place: Cell) -> Bool {
  any dot in body.dots { dot.y <= 35 and -2 <= dot.x - 2 * place.column <= 2 }
}

pub spec fn Structure.bears(self, place: Cell) -> Bool {
  any (_, body) in @bodies { is_under(body, place) }
}

pub spec fn Structure.bed(self, place: Cell) -> [Size] {
  @bodies.filter(((_, body)) => is_under(body, place)).map(((piece, _)) => piece)
}

// Whether this chain starts under an egg's place, and none that does is tighter.
pub spec fn Structure.is_tightest_under(self, place: Cell, chain: [Joint]) -> Bool {
  (any piece in @bed(place) { is_chain(@joints, piece, chain) })
    and not hangs_within(@joints, @bed(place), slack_of(chain) - 1)
}

// Whether this piece is in any of the tightest chains under an egg's place.
pub spec fn Structure.carries(self, piece: Size, place: Cell) -> Bool {
  any chain: Chain {
    @is_tightest_under(place, chain.joints) and goes_through(chain.joints, piece)
  }
}

pub spec fn Structure.eggs_carried(self, piece: Size, eggs: [Cell]) -> Int {
  eggs.count(place => @carries(piece, place))
}

// Whether an egg in this place would fall if this piece were torn out.
pub spec fn Structure.drops(self, piece: Size, place: Cell) -> Bool {
  @bears(place) and not @without([:piece(piece)]).bears(place)
}

pub spec fn Structure.eggs_dropped(self, piece: Size, eggs: [Cell]) -> Int {
  eggs.count(place => @drops(piece, place))
}

// Whether an egg in this place would have just as tight a chain without this piece.
pub spec fn Structure.can_spare(self, piece: Size, place: Cell) -> Bool {
  every slack: Int {
    if hangs_within(@joints, @bed(place), slack) {
      hangs_within(uncut(@joints, [:piece(piece)]), @bed(place), slack)
    }
  }
}

// Whether the tightest chain under an egg's place would have just this much more slack without this
// piece. That's 0 if there would be no chain.
pub spec fn Structure.loosens(self, piece: Size, place: Cell, added: Int) -> Bool {
  if not @without([:piece(piece)]).bears(place) { return added == 0 }
  every slack: Int {
    hangs_within(@joints, @bed(place), slack)
      == hangs_within(uncut(@joints, [:piece(piece)]), @bed(place), slack + added)
  }
}

// The same, added up over these eggs.
pub spec fn Structure.loosens_in_all(self, piece: Size, eggs: [Cell], total: Int) -> Bool {
  any added: List<Int> {
    added.size == eggs.size
      and added.sum() == total
      and every at, place in eggs { @loosens(piece, place, added[at]) }
  }
}

// Whether `later` has all these pieces and joints, and perhaps more.
pub spec fn Structure.is_part_of(self, later: Structure) -> Bool {
  @joints.is_prefix_of(later.joints) and every body in @bodies { later.bodies.has(body) }
}

// However it's sheltered, nothing that's held too weakly gets through a gust.
pub proof fn a_gust_leaves_nothing_loose(standing: Structure, gust: Gust) {
  claim every (piece, _) in standing.after(gust).bodies {
    withstands(standing.joints, piece, gust.force - 3)
  }
}

// However it's exposed, and whatever is built onto it, a piece with a firm chain gets through a
// gust.
pub proof fn a_gust_spares_firm_chains(standing: Structure, built: Structure, gust: Gust) {
  require standing.is_part_of(built)
  claim every (piece, body) in standing.bodies {
    if standing.has_firm_chain(piece, gust.force) { built.after(gust).bodies.has((piece, body)) }
  }

  prove every piece: Size {
    every chain: Chain {
      if is_firm_chain(standing.joints, piece, chain.joints, gust.force) {
        is_chain(uncut(built.joints, built.stripped_by(gust)), piece, chain.joints)
      }
    }
  } by {
    a_firm_chain_is_uncut(standing, built, gust, piece, chain.joints)
  }
}

pub proof fn weaving_lowers_no_hold(standing: Structure, woven: Size) {
  claim every piece: Size {
    every pull: Int {
      if withstands(standing.joints, piece, pull) {
        withstands(standing.woven(woven).joints, piece, pull)
      }
    }
  } by {
    a_woven_nest_withstands(standing, woven, piece, pull)
  }
}

pub proof fn weaving_keeps_chains_firm(standing: Structure, woven: Size, pull: Int) {
  claim every piece: Size {
    if standing.has_firm_chain(piece, pull) { standing.woven(woven).has_firm_chain(piece, pull) }
  }

  prove every piece: Size {
    every chain: Chain {
      if is_firm_chain(standing.joints, piece, chain.joints, pull) {
        is_firm_chain(
          standing.woven(woven).joints,
          piece,
          woven_chain(chain.joints, woven).joints,
          pull,
        )
      }
    }
  } by {
    weaving_lowers_no_hold(standing, woven)
    a_woven_chain_is_no_looser(standing, woven, piece, chain.joints)
  }
}
