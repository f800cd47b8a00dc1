// What stands in the nest, and what a fall or a gust leaves of it. This is the rules in slow, plain
// words for claims to use. None of it runs, and it mustn't share its reasoning with the code.
import ./pieces { Piece }
import ./shape { Body, Kind, Pose }
import ./support { Holder, Joint, has_chain }

// `bodies` has the pieces in the nest, by their numbers. The street and the beaks are left out.
pub spec data Structure { bodies: List<(Size, Body)>, joints: List<Joint> }

// A piece's shape is taken as given.
pub spec fn body_of(kind: Kind, pose: Pose) -> Body {
  opaque

  if Body(kind, pose) returns body { return body }
  Body { kind, pose, dots: [] }
}

pub spec fn bodies_of(all: [Piece]) -> [(Size, Body)] {
  last = all.last() else return []
  earlier = bodies_of(all[..all.size - 1])
  if last.place is :nest(pose) {
    earlier + [(all.size - 1, body_of(last.kind, pose))]
  } else {
    earlier
  }
}

// What's left when these pieces or pegs come away: just what still has a chain.
pub spec fn Structure.without(self, gone: [Holder]) -> Structure {
  left = @joints.filter(joint => not gone.has(joint.holder) and not gone.has(:piece(joint.piece)))
  Structure {
    bodies: @bodies.filter(((piece, _)) => has_chain(left, piece)),
    joints: left.filter(joint => {
      has_chain(left, joint.piece) and if joint.holder is :piece(holder) { has_chain(left, holder) }
    }),
  }
}

// Pieces that leave the nest take their bodies with them.
pub proof fn fallen_bodies_go(before: [Piece], after: [Piece], left: [Joint]) {
  require after.size == before.size
  require every at, piece in before {
    if piece.place is :nest(_) and has_chain(left, at) {
      after[at] == piece
    } else {
      after[at].place is not :nest(_)
    }
  }

  claim bodies_of(after) == bodies_of(before).filter(((piece, _)) => has_chain(left, piece))

  if before.size > 0 {
    fallen_bodies_go(before[..before.size - 1], after[..after.size - 1], left)
  }
}
