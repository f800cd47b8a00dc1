// Where every piece is, and what holds up those in the nest. Only this module can move a piece.
import ./shape { Body, Kind, Pose }
import ./structure { Structure, bodies_of }
import ./support {
  Cell, Holder, Joint, Link, is_chain, is_complete, is_firm, is_grounded, is_linked,
}

pub type Bird = hen | cock

pub const street_length = 80
pub type Spot = Int where 0 <= it < street_length

pub type Place = street(Spot) | beak(Bird) | nest(Pose)

// `source` is where in the street a crow first found it.
pub data Piece { kind: Kind, place: Place, source: Spot? = none }

// A piece is known by its position in `all`.
pub type Pieces {
  pub readonly all: List<Piece> = [],
  pub readonly joints: List<Joint> = [],
  pub readonly links: List<Link?> = [],
}
  // A beak holds one piece at most.
  claim has_one_per_beak(@all)
  // The pieces in the nest are just those with a chain of support.
  claim @links.size == @all.size and is_grounded(@joints, @links) and is_complete(@joints, @links)
  claim every at, piece in @all { (piece.place is :nest(_)) == is_linked(@links, at) }
  // Nothing outside the nest has a joint.
  claim every joint in @joints {
    is_linked(@links, joint.piece) and is_firm(@links, joint.holder)
  }
  // No piece vanishes, or turns into something else.
  claim every method {
    @all.size >= old @all.size and every at, piece in old @all { @all[at].kind == piece.kind }
  }

spec fn has_one_per_beak(all: [Piece]) -> Bool {
  every j in 0..all.size {
    every i in 0..j {
      if all[i].place is :beak(_) { all[i].place != all[j].place }
    }
  }
}

spec fn only_moved(before: [Piece], after: [Piece], piece: Int) -> Bool {
  after.size == before.size
    and every at in 0..before.size { at == piece or after[at] == before[at] }
}

pub spec fn Pieces.structure(self) -> Structure {
  Structure { bodies: bodies_of(@all), joints: @joints }
}

pub fn Pieces.new() -> Pieces { Pieces {} }

// How many of a kind haven't been left out yet.
pub fn Pieces.in_bag(self, kind: Kind) -> Int {
  kind.supply - @all.count(piece => piece.kind == kind)
}

pub fn Pieces.carried_by(self, bird: Bird) -> Size? {
  @all.find_where(piece => piece.place == :beak(bird))
}

// Returns how many pieces have a joint to this peg.
pub fn Pieces.on_peg(self, peg: Cell) -> Int { @joints.count(joint => joint.holder == :peg(peg)) }

pub fn Pieces.hold(self, piece: Size) -> Int {
  // A hold is the strongest pull that any of the piece's chains can stand.
  claim every pull: Int {
    if @is_built_in(piece) { (pull <= result) == support.withstands(@joints, piece, pull) }
  } by {
    support.the_link_decides(@joints, @links, piece, pull)
  }

  claim (result > 0) == @is_built_in(piece)

  own = @joints.filter(joint => joint.piece == piece)
  prove own.size == @joints.count(joint => joint.piece == piece)
  prove if piece < @links.size and @links[piece] is some(link) { own.has(link.joint) }
  support.hold(@links, own)
}

// Leaves a new piece in the street. Returns false if the bag has no more of that kind.
pub fn Pieces.leave(edit self, kind: Kind, spot: Spot) -> Bool {
  claim result == ((old self).in_bag(kind) > 0)
  claim @all == if result { old @all + [Piece { kind, place: :street(spot) }] } else { old @all }
  claim @structure() == (old self).structure()

  if @in_bag(kind) <= 0 { return false }
  @all.push(Piece { kind, place: :street(spot) })
  @links.push(none)
  true
}

// Moves a piece along the street.
pub fn Pieces.slide(edit self, piece: Size, spot: Spot) {
  require piece < @all.size and @all[piece].place is :street(_)
  claim only_moved(old @all, @all, piece) and @all[piece].place == :street(spot)
  claim @structure() == (old self).structure()

  @all[piece].place = :street(spot)
}

pub fn Pieces.pick_up(edit self, piece: Size, bird: Bird) {
  require piece < @all.size and @all[piece].place is :street(_) and @carried_by(bird) is none
  claim only_moved(old @all, @all, piece) and @all[piece].place == :beak(bird)
  claim @structure() == (old self).structure()

  edit taken = @all[piece]
  if taken.source is none and taken.place is :street(spot) { taken.source = spot }
  taken.place = :beak(bird)
}

pub fn Pieces.drop(edit self, piece: Size, spot: Spot) {
  require piece < @all.size and @all[piece].place is :beak(_)
  claim only_moved(old @all, @all, piece) and @all[piece].place == :street(spot)
  claim @structure() == (old self).structure()

  @all[piece].place = :street(spot)
}

// Whether a piece is in the nest.
pub fn Pieces.is_built_in(self, piece: Size) -> Bool {
  piece < @all.size and @all[piece].place is :nest(_)
}

// Returns the shape of a piece that's in the nest.
pub fn Pieces.body(self, piece: Size) -> Body {
  :nest(pose) = @all[piece].place else panic("it isn't in the nest")
  Body(@all[piece].kind, pose)
}

pub fn Pieces.can_hold(self, holder: Holder) -> Bool {
  if holder is :piece(piece) { @is_built_in(piece) } else { true }
}

// Moves a piece from a beak to the nest, which is the only way in. `under` has the joints that hold
// it, and `over` those by which it holds others.
pub fn Pieces.build_in(edit self, piece: Size, pose: Pose, under: [Joint], over: [Joint]) {
  require piece < @all.size and @all[piece].place is :beak(_)
  require under.size > 0 and under.all(joint => joint.piece == piece and @can_hold(joint.holder))
  require over.all(joint => joint.holder == :piece(piece) and @is_built_in(joint.piece))
  claim only_moved(old @all, @all, piece) and @all[piece].place == :nest(pose)
  claim @joints == old @joints + under + over
  claim (old self).structure().is_part_of(@structure()) by {
    structure.bodies_stay_as_more_come(old @all, @all)
  }

  spec (old_joints, old_links) = (@joints, @links)
  @all[piece].place = :nest(pose)
  @joints.extend(under)
  @joints.extend(over)
  @links = support.find_links(@all.size, @joints)
  proof support.links_survive(old_joints, old_links, @joints, @links)
  prove @joints.has(under[0])
}

// Whether a piece has something to weave, which it can only have in the nest.
pub fn Pieces.can_weave(self, piece: Size) -> Bool {
  claim result == @structure().can_weave(piece)
  claim if result { @is_built_in(piece) }

  @joints.any(joint => joint.piece == piece and joint.can_be_woven())
}

// Returns the pieces that have something to weave, in the order that they were left.
pub fn Pieces.weavable(self) -> List<Size> {
  all: List<Size> = List.filled_by(@all.size, piece => piece)
  all.filter(piece => @can_weave(piece))
}

// Tightens each of a piece's own rests and leans, on a peg or another piece.
pub fn Pieces.weave(edit self, piece: Size) {
  claim @structure() == (old self).structure().woven(piece)

  // It moves no piece, and adds or breaks no joint.
  claim @all == old @all
  claim @joints.size == old @joints.size and every at, joint in old @joints {
    @joints[at].piece == joint.piece and @joints[at].holder == joint.holder
  }

  // It lowers no hold.
  claim support.holds_as_well(old @joints, @joints)

  spec (old_joints, old_links) = (@joints, @links)
  proof structure.weaving_lowers_no_hold(@structure(), piece)
  @joints = @joints.map(joint => {
    if joint.piece == piece and joint.can_be_woven() {
      Joint { ..joint, grip: :woven }
    } else {
      joint
    }
  })

  @links = support.find_links(@all.size, @joints)
  proof support.links_survive(old_joints, old_links, @joints, @links)
}

// What comes away: the pieces that a gust tears out, or a peg that's pulled.
pub fn is_cut(joint: Joint, gone: [Holder]) -> Bool {
  gone.has(joint.holder) or gone.has(:piece(joint.piece))
}

// Returns the joints that would be left without these pieces or pegs.
pub fn Pieces.joints_without(self, gone: [Holder]) -> List<Joint> {
  @joints.filter(joint => not is_cut(joint, gone))
}

// Breaks every joint of these pieces or pegs. They fall, and so does each piece that this leaves
// with no chain of support. `landings` says where in the street each piece would come down.
pub fn Pieces.tear_out(edit self, gone: [Holder], landings: [Spot]) {
  require landings.size == @all.size
  claim @all.size == old @all.size
  claim @structure() == (old self).structure().without(gone)

  // A piece stays where it was, unless it was in the nest and is now in the street.
  claim every at, piece in old @all {
    @all[at] == piece or (piece.place is :nest(_) and @all[at].place == :street(landings[at]))
  }

  // A piece that still has a chain doesn't fall.
  claim every at in 0..@all.size {
    every chain: List<Joint> {
      if is_chain((old self).joints_without(gone), at, chain) { @all[at] == (old @all)[at] }
    }
  }

  // Nothing is held by what's gone, or by a joint that it didn't have before.
  claim every joint in @joints { (old @joints).has(joint) and not is_cut(joint, gone) }

  // No other joint between two things that stay is broken.
  claim every joint in old @joints {
    if not is_cut(joint, gone) and @is_built_in(joint.piece) and @can_hold(joint.holder) {
      @joints.has(joint)
    }
  }

  // What's torn out does fall.
  claim every at in 0..@all.size {
    if gone.has(:piece(at)) { not @is_built_in(at) }
  }

  left = @joints_without(gone)
  links = support.find_links(@all.size, left)
  proof support.links_show_the_chains(left, links)
  spec before = @all
  @all = fallen(@all, links, landings)
  proof structure.fallen_bodies_go(before, @all, left)
  @joints = left.filter(joint => {
    links[joint.piece] is not none
      and if joint.holder is :piece(holder) { links[holder] is not none } else { true }
  })

  @links = links
}

fn fallen(all: [Piece], links: [Link?], landings: [Spot]) -> List<Piece> {
  List.filled_by(all.size, at => {
    if all[at].place is :nest(_) and links[at] is none {
      Piece { ..all[at], place: :street(landings[at]) }
    } else {
      all[at]
    }
  })
}

pub proof fn nothing_hangs_in_mid_air(pieces: Pieces, piece: Size) {
  require pieces.is_built_in(piece)
  claim is_chain(pieces.joints, piece, support.linked_chain(pieces.links, piece))

  // Each link leads nearer to the wall, so following them has to end there.
  support.a_linked_piece_has_a_chain(pieces.joints, pieces.links, piece)
}
