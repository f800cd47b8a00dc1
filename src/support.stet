// Chains of support. A joint says that one thing holds a piece up, and a chain is a run of joints
// that ends at the ledge or a peg. This module knows nothing about shapes.
part proofs/support

// A character cell, counted from the top left of the scene.
pub data Cell { column: Int, row: Int }

pub type Holder = ledge | peg(Cell) | piece(Size)

// Slack is how much a joint gives in the wind. It adds up along a chain.
pub table Grip | slack: Int | phrase: Str {
  hooked       | 1          | "hooked on"
  tied         | 1          | "tied to"
  resting      | 2          | "resting on"
  leaning      | 3          | "leaning on"
  woven        | 1          | "woven around"
}

pub data Joint { piece: Size, holder: Holder, grip: Grip }

// There's no weaving around the ledge.
pub fn Joint.can_be_woven(self) -> Bool { @grip is :resting | :leaning and @holder is not :ledge }

// The first joint of a piece's tightest chain, and the slack of that whole chain.
pub data Link { joint: Joint, slack: Int }

// The ledge is smooth, so a chain that ends there gives more than one that ends at a peg.
const ledge_slack = 3

const perfect_hold = 13
const max_bracing = 3

// Whether `chain` leads from `piece` to the ledge or a peg, by these joints alone.
pub spec fn is_chain(joints: [Joint], piece: Int, chain: [Joint]) -> Bool {
  first = chain.first() else return false
  joints.has(first) and first.piece == piece and match first.holder {
    :piece(next) => is_chain(joints, next, chain[1..])
    :ledge | :peg(_) => chain.size == 1
  }
}

// A chain of any length, for claims that speak of all chains.
pub spec data Chain { joints: List<Joint> }

pub spec fn has_chain(joints: [Joint], piece: Int) -> Bool {
  any chain: Chain { is_chain(joints, piece, chain.joints) }
}

pub spec fn goes_through(chain: [Joint], piece: Int) -> Bool {
  any joint in chain { joint.piece == piece }
}

// These specs write their numbers out, as NOTES.md gives them, so that they check the constants.
pub spec fn give_of(joint: Joint) -> Int {
  grip = match joint.grip {
    :hooked | :tied | :woven => 1
    :resting => 2
    :leaning => 3
  }

  if joint.holder is :ledge { grip + 3 } else { grip }
}

pub spec fn slack_of(chain: [Joint]) -> Int { chain.sum(joint => give_of(joint)) }

pub spec fn hold_by(joints: [Joint], piece: Int, slack: Int) -> Int {
  max(13 - slack, 1) + min(joints.count(joint => joint.piece == piece) - 1, 3)
}

// Whether any chain holds a piece firmly enough to stand this pull.
pub spec fn withstands(joints: [Joint], piece: Int, pull: Int) -> Bool {
  any chain: Chain {
    is_chain(joints, piece, chain.joints) and pull <= hold_by(joints, piece, slack_of(chain.joints))
  }
}

pub spec fn is_hold_of(joints: [Joint], piece: Int, hold: Int) -> Bool {
  every pull: Int { (pull <= hold) == withstands(joints, piece, pull) }
}

pub spec fn holds_as_well(before: [Joint], after: [Joint]) -> Bool {
  every piece: Size {
    every pull: Int {
      if withstands(before, piece, pull) { withstands(after, piece, pull) }
    }
  }
}

pub spec fn weaves_nothing_new(before: [Joint], after: [Joint]) -> Bool {
  every joint in after { joint.grip is not :woven or before.has(joint) }
}

// Whether one of these pieces has a chain with no more than this slack.
pub spec fn hangs_within(joints: [Joint], pieces: [Size], slack: Int) -> Bool {
  any piece in pieces {
    any chain: Chain {
      is_chain(joints, piece, chain.joints) and slack_of(chain.joints) <= slack
    }
  }
}

pub spec fn is_linked(links: [Link?], piece: Int) -> Bool {
  0 <= piece < links.size and links[piece] is not none
}

pub spec fn is_firm(links: [Link?], holder: Holder) -> Bool {
  if holder is :piece(piece) { is_linked(links, piece) } else { true }
}

pub spec fn linked_slack(links: [Link?], holder: Holder) -> Int {
  if holder is :piece(piece) and piece < links.size and links[piece] is some(link) {
    link.slack
  } else {
    0
  }
}

// The slack of the chain that starts with this joint, and then follows the links.
pub spec fn slack_by(links: [Link?], joint: Joint) -> Int {
  give_of(joint) + linked_slack(links, joint.holder)
}

// Each link is a real joint, to something that's nearer to the wall. So links never go in a circle.
pub spec fn is_grounded(joints: [Joint], links: [Link?]) -> Bool {
  every piece in 0..links.size {
    if links[piece] is some(link) {
      joints.has(link.joint)
        and link.joint.piece == piece
        and link.slack > 0
        and link.slack >= slack_by(links, link.joint)
        and if link.joint.holder is :piece(next) {
          next < links.size and links[next] is some(below) and below.slack < link.slack
        }
    }
  }
}

// No piece with a joint to something firm has been overlooked, and no joint gives a tighter chain.
pub spec fn is_complete(joints: [Joint], links: [Link?]) -> Bool {
  every joint in joints {
    if is_firm(links, joint.holder) {
      is_linked(links, joint.piece)
        and linked_slack(links, :piece(joint.piece)) <= slack_by(links, joint)
    }
  }
}

// Returns the slack of the tightest chain that starts with this joint, or none if there isn't one.
fn slack_through(links: [Link?], holder: Holder, grip: Grip) -> Int? {
  match holder {
    :ledge => ledge_slack + grip.slack
    :peg(_) => grip.slack
    :piece(piece) => (try links[piece]).slack + grip.slack
  }
}

// Returns a link for each of `count` pieces, or none for a piece that has no chain.
pub fn find_links(count: Size, joints: [Joint]) -> List<Link?> {
  claim result.size == count
  claim is_grounded(joints, result)
  claim is_complete(joints, result)

  var links: List<Link?> = List.filled(count, none)
  loop {
    var is_settled = true
    for at, joint in joints {
      // A link only ever gets tighter, so those that rely on it stay grounded.
      invariant links.size == count and is_grounded(joints, links)

      // A pass that changes nothing has seen that no joint was overlooked.
      invariant if is_settled { is_complete(joints[..at], links) }

      slack = slack_through(links, joint.holder, joint.grip) else continue
      if links[joint.piece] is some(known) and known.slack <= slack { continue }
      links[joint.piece] = Link { joint, slack }
      is_settled = false
    }

    if is_settled { return links }
  }
}

pub spec fn is_descending(links: [Link?]) -> Bool {
  every each in links {
    if each is some(link) and link.joint.holder is :piece(next) {
      next < links.size and links[next] is some(below) and 0 <= below.slack < link.slack
    }
  }
}

// Returns the tightest chain from a piece to the wall, which is empty if it has none.
pub fn chain_from(links: [Link?], piece: Size) -> List<Joint> {
  proved require is_descending(links)
  claim result == linked_chain(links, piece)

  var chain = List<Joint>(), next = piece
  while links[next] is some(link) {
    chain.push(link.joint)
    :piece(holder) = link.joint.holder else break
    next = holder
  }

  chain
}

// Whether this is one of the tightest chains from `start`, and goes through `piece`.
pub spec fn is_route(
  joints: [Joint],
  links: [Link?],
  start: Size,
  piece: Size,
  chain: [Joint],
) -> Bool {
  is_chain(joints, start, chain)
    and slack_of(chain) <= linked_slack(links, :piece(start))
    and goes_through(chain, piece)
}

pub spec fn has_route(joints: [Joint], links: [Link?], start: Size, piece: Size) -> Bool {
  any chain: Chain { is_route(joints, links, start, piece, chain.joints) }
}

// Returns one of the tightest chains from `start` that goes through `piece`, or none if none does.
pub fn chain_through(joints: [Joint], links: [Link?], start: Size, piece: Size) -> List<Joint>? {
  proved require is_grounded(joints, links), is_complete(joints, links)
  claim if result is some(chain) { is_route(joints, links, start, piece, chain) }
  claim if result is none { not has_route(joints, links, start, piece) }

  proof a_route_starts_with_a_tight_joint(joints, links, start, piece)
  link = try links[start]
  if start == piece {
    proof a_linked_piece_has_a_chain(joints, links, piece)
    proof a_link_has_the_slack_of_its_chain(joints, links, piece)
    return chain_from(links, piece)
  }

  // The rest of a tightest chain is one too. Each step leaves less slack, so this can't go round.
  for at, joint in joints {
    invariant every earlier in joints[..at] {
      not starts_route(joints, links, start, piece, earlier)
    }

    if joint.piece == start
        and joint.holder is :piece(next)
        and slack_through(links, joint.holder, joint.grip) == link.slack
        and chain_through(joints, links, next, piece) is some(rest) {
      return [joint] + rest
    }
  }

  none
}

// Returns the strongest pull that a piece with these joints can stand, which is 0 only if none of
// them leads to the wall. Its tightest chain counts most, and each further joint braces it a
// little.
pub fn hold(links: [Link?], joints: [Joint]) -> Int {
  claim every tightest in joints {
    if every joint in joints {
      is_firm(links, joint.holder) and slack_by(links, tightest) <= slack_by(links, joint)
    } {
      result == max(13 - slack_by(links, tightest), 1) + min(joints.size - 1, 3)
    }
  }

  slacks = joints.filter_map(joint => slack_through(links, joint.holder, joint.grip))
  prove if every joint in joints { is_firm(links, joint.holder) } {
    slacks == joints.map(joint => slack_by(links, joint))
  }

  least = slacks.min() else return 0
  max(perfect_hold - least, 1) + min(slacks.size - 1, max_bracing)
}

// The chain that the links spell out.
pub spec fn linked_chain(links: [Link?], piece: Int) -> [Joint] {
  decreases if is_linked(links, piece) and links[piece] is some(link) {
    max(link.slack, 0)
  } else {
    0
  }

  if not is_linked(links, piece) { return [] }
  link = links[piece] else return []
  if link.joint.holder is :piece(next)
      and next < links.size
      and links[next] is some(below)
      and 0 <= below.slack < link.slack {
    [link.joint] + linked_chain(links, next)
  } else {
    [link.joint]
  }
}
