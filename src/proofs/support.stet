// Lemmas that tie the links, which the code keeps, to chains, which the rules speak of.
part of support

pub proof fn a_linked_piece_has_a_chain(joints: [Joint], links: [Link?], piece: Int) {
  require is_grounded(joints, links), is_linked(links, piece)
  claim is_chain(joints, piece, linked_chain(links, piece))
  decreases if links[piece] is some(link) { link.slack } else { 0 }

  if links[piece] is some(link) and link.joint.holder is :piece(next) {
    a_linked_piece_has_a_chain(joints, links, next)
  }
}

pub proof fn a_piece_with_a_chain_is_linked(
  joints: [Joint],
  links: [Link?],
  piece: Int,
  chain: [Joint],
) {
  require is_complete(joints, links), is_chain(joints, piece, chain)
  claim is_linked(links, piece)

  if chain[0].holder is :piece(next) {
    a_piece_with_a_chain_is_linked(joints, links, next, chain[1..])
  }
}

pub proof fn a_link_has_the_slack_of_its_chain(joints: [Joint], links: [Link?], piece: Size) {
  require is_grounded(joints, links), is_complete(joints, links), is_linked(links, piece)
  claim slack_of(linked_chain(links, piece)) == linked_slack(links, :piece(piece))
  decreases if links[piece] is some(link) { link.slack } else { 0 }

  if links[piece] is some(link) and link.joint.holder is :piece(next) {
    a_link_has_the_slack_of_its_chain(joints, links, next)
  }
}

pub proof fn no_chain_is_tighter(joints: [Joint], links: [Link?], piece: Size, chain: [Joint]) {
  require is_complete(joints, links), is_chain(joints, piece, chain)
  claim is_linked(links, piece) and linked_slack(links, :piece(piece)) <= slack_of(chain)

  if chain[0].holder is :piece(next) { no_chain_is_tighter(joints, links, next, chain[1..]) }
}

// A piece stands a pull by some chain just if it does by the one that its link starts.
pub proof fn the_link_decides(joints: [Joint], links: [Link?], piece: Size, pull: Int) {
  require is_grounded(joints, links), is_complete(joints, links), is_linked(links, piece)
  claim withstands(joints, piece, pull)
    == (pull <= hold_by(joints, piece, linked_slack(links, :piece(piece))))

  a_linked_piece_has_a_chain(joints, links, piece)
  a_link_has_the_slack_of_its_chain(joints, links, piece)
  tightest = Chain { joints: linked_chain(links, piece) }
  prove every chain: Chain {
    if is_chain(joints, piece, chain.joints) { slack_of(tightest.joints) <= slack_of(chain.joints) }
  } by {
    no_chain_is_tighter(joints, links, piece, chain.joints)
  }
}

pub proof fn links_show_the_slack(joints: [Joint], links: [Link?], pieces: [Size], slack: Int) {
  require is_grounded(joints, links), is_complete(joints, links)
  claim hangs_within(joints, pieces, slack) == any piece in pieces {
    is_linked(links, piece) and linked_slack(links, :piece(piece)) <= slack
  }

  prove every piece in pieces {
    if is_linked(links, piece) and linked_slack(links, :piece(piece)) <= slack {
      hangs_within(joints, pieces, slack)
    }
  } by {
    a_linked_piece_has_a_chain(joints, links, piece)
    a_link_has_the_slack_of_its_chain(joints, links, piece)
  }

  prove every piece in pieces {
    every chain: Chain {
      if is_chain(joints, piece, chain.joints) {
        is_linked(links, piece) and linked_slack(links, :piece(piece)) <= slack_of(chain.joints)
      }
    }
  } by {
    no_chain_is_tighter(joints, links, piece, chain.joints)
  }
}

pub proof fn links_show_the_chains(joints: [Joint], links: [Link?]) {
  require is_grounded(joints, links), is_complete(joints, links)
  claim every piece: Size { is_linked(links, piece) == has_chain(joints, piece) } by {
    link_shows_a_chain(joints, links, piece)
  }
}

proof fn link_shows_a_chain(joints: [Joint], links: [Link?], piece: Size) {
  require is_grounded(joints, links), is_complete(joints, links)
  claim is_linked(links, piece) == has_chain(joints, piece)

  if is_linked(links, piece) { a_linked_piece_has_a_chain(joints, links, piece) }

  prove every chain: Chain {
    if is_chain(joints, piece, chain.joints) { is_linked(links, piece) }
  } by {
    a_piece_with_a_chain_is_linked(joints, links, piece, chain.joints)
  }
}

pub proof fn a_chain_survives(joints: [Joint], more: [Joint], piece: Int, chain: [Joint]) {
  require is_chain(joints, piece, chain), every joint in joints { more.has(joint) }
  claim is_chain(more, piece, chain)

  if chain[0].holder is :piece(next) { a_chain_survives(joints, more, next, chain[1..]) }
}

pub proof fn more_joints_hold_as_well(joints: [Joint], more: [Joint], piece: Int, pull: Int) {
  require joints.is_prefix_of(more), withstands(joints, piece, pull)
  claim withstands(more, piece, pull)

  prove every chain: Chain {
    if is_chain(joints, piece, chain.joints) { is_chain(more, piece, chain.joints) }
  } by {
    a_chain_survives(joints, more, piece, chain.joints)
  }
}

pub proof fn more_joints_hang_as_well(joints: [Joint], more: [Joint], pieces: [Size], slack: Int) {
  require hangs_within(joints, pieces, slack), every joint in joints { more.has(joint) }
  claim hangs_within(more, pieces, slack)

  prove every piece in pieces {
    every chain: Chain {
      if is_chain(joints, piece, chain.joints) { is_chain(more, piece, chain.joints) }
    }
  } by {
    a_chain_survives(joints, more, piece, chain.joints)
  }
}

// Whether `more` joins all that these joints do, by any grip.
pub spec fn joins_as_much(joints: [Joint], more: [Joint]) -> Bool {
  every joint in joints {
    any other in more { other.piece == joint.piece and other.holder == joint.holder }
  }
}

// Adding joints or weaving them takes no piece's support away.
pub proof fn links_survive(joints: [Joint], links: [Link?], more: [Joint], later: [Link?]) {
  require is_grounded(joints, links), is_complete(more, later)
  require joins_as_much(joints, more)
  claim every piece in 0..links.size {
    if is_linked(links, piece) { is_linked(later, piece) }
  }

  prove every piece in 0..links.size {
    if is_linked(links, piece) { is_linked(later, piece) }
  } by {
    link_survives(joints, links, more, later, piece)
  }
}

proof fn link_survives(joints: [Joint], links: [Link?], more: [Joint], later: [Link?], piece: Int) {
  require is_grounded(joints, links), is_complete(more, later), is_linked(links, piece)
  require joins_as_much(joints, more)
  claim is_linked(later, piece)
  decreases if links[piece] is some(link) { link.slack } else { 0 }

  if links[piece] is some(link) and link.joint.holder is :piece(next) {
    link_survives(joints, links, more, later, next)
  }
}

// Whether this is a joint of `start` that leads on to a route, with no slack to spare.
spec fn starts_route(
  joints: [Joint],
  links: [Link?],
  start: Size,
  piece: Size,
  joint: Joint,
) -> Bool {
  joint.piece == start
    and joint.holder is :piece(next)
    and is_linked(links, next)
    and slack_by(links, joint) == linked_slack(links, :piece(start))
    and has_route(joints, links, next, piece)
}

proof fn a_route_starts_with_a_tight_joint(
  joints: [Joint],
  links: [Link?],
  start: Size,
  piece: Size,
) {
  require is_complete(joints, links)
  claim if has_route(joints, links, start, piece) {
    is_linked(links, start)
      and (start == piece
        or any joint in joints { starts_route(joints, links, start, piece, joint) })
  }

  prove every chain: Chain {
    if is_route(joints, links, start, piece, chain.joints) {
      is_linked(links, start)
        and (start == piece or starts_route(joints, links, start, piece, chain.joints[0]))
    }
  } by {
    no_chain_is_tighter(joints, links, start, chain.joints)
  }
}
