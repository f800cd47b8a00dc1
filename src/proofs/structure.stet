// Lemmas about which chains and bodies are left when the nest changes.
part of structure

proof fn a_firm_chain_is_uncut(
  standing: Structure,
  built: Structure,
  gust: Gust,
  piece: Size,
  chain: [Joint],
) {
  require standing.is_part_of(built), is_firm_chain(standing.joints, piece, chain, gust.force)
  claim is_chain(uncut(built.joints, built.stripped_by(gust)), piece, chain)

  support.a_chain_survives(standing.joints, built.joints, piece, chain)

  // What the crows add can only brace the chain.
  prove every joint in chain { withstands(built.joints, joint.piece, gust.force) } by {
    support.more_joints_hold_as_well(standing.joints, built.joints, joint.piece, gust.force)
  }

  an_uncut_chain_survives(built.joints, built.stripped_by(gust), piece, chain)
}

pub proof fn an_uncut_chain_survives(joints: [Joint], gone: [Holder], piece: Size, chain: [Joint]) {
  require is_chain(joints, piece, chain)
  require every holder in gone {
    holder is :piece(torn) and every joint in chain { joint.piece != torn }
  }

  claim is_chain(uncut(joints, gone), piece, chain)

  if chain[0].holder is :piece(next) { an_uncut_chain_survives(joints, gone, next, chain[1..]) }
}

// Only a piece in an egg's chain can drop it.
pub proof fn other_pieces_drop_nothing(
  standing: Structure,
  piece: Size,
  place: Cell,
  chain: [Joint],
) {
  require standing.is_tightest_under(place, chain)
  require every joint in chain { joint.piece != piece }
  claim not standing.drops(piece, place)

  first = chain[0].piece
  an_uncut_chain_survives(standing.joints, [:piece(piece)], first, chain)
}

pub proof fn a_bed_bears_while_it_has_a_chain(standing: Structure, gone: [Holder], place: Cell) {
  claim standing.without(gone).bears(place)
    == any piece in standing.bed(place) { has_chain(uncut(standing.joints, gone), piece) }
}

pub proof fn bodies_stay_as_more_come(before: [Piece], after: [Piece]) {
  require after.size == before.size
  require every at, piece in before {
    if piece.place is :nest(_) { after[at] == piece }
  }

  claim every body in bodies_of(before) { bodies_of(after).has(body) }

  if after.size > 0 {
    bodies_stay_as_more_come(before[..before.size - 1], after[..after.size - 1])
  }
}

// Pieces that leave the nest take their bodies with them.
pub proof fn fallen_bodies_go(before: [Piece], after: [Piece], left: [Joint]) {
  require after.size == before.size
  require every at, piece in before {
    if piece.place is :nest(_) and has_chain(left, at) {
      after[at] == piece
    } else {
      after[at].place is not :nest(_)
    }
  }

  claim bodies_of(after) == bodies_of(before).filter(((piece, _)) => has_chain(left, piece))

  if before.size > 0 {
    fallen_bodies_go(before[..before.size - 1], after[..after.size - 1], left)
  }
}

spec fn woven_chain(chain: [Joint], woven: Size) -> Chain {
  Chain { joints: chain.map(joint => woven_joint(joint, woven)) }
}

proof fn a_woven_chain_is_no_looser(standing: Structure, woven: Size, piece: Size, chain: [Joint]) {
  require is_chain(standing.joints, piece, chain)
  claim is_chain(standing.woven(woven).joints, piece, woven_chain(chain, woven).joints)
  claim slack_of(woven_chain(chain, woven).joints) <= slack_of(chain)

  if chain[0].holder is :piece(next) {
    a_woven_chain_is_no_looser(standing, woven, next, chain[1..])
  }
}

proof fn a_woven_nest_withstands(standing: Structure, woven: Size, piece: Size, pull: Int) {
  after = standing.woven(woven).joints

  require withstands(standing.joints, piece, pull)

  claim withstands(after, piece, pull)

  prove after.count(joint => joint.piece == piece)
    == standing.joints.count(joint => joint.piece == piece)
  prove every chain: Chain {
    if is_chain(standing.joints, piece, chain.joints) {
      is_chain(after, piece, woven_chain(chain.joints, woven).joints)
        and slack_of(woven_chain(chain.joints, woven).joints) <= slack_of(chain.joints)
    }
  } by {
    a_woven_chain_is_no_looser(standing, woven, piece, chain.joints)
  }
}
