// Pieces and eggs on their way down to the street.
part of season

pub const ticks_to_fall = 12

pub type Faller = piece(Size, from: Pose) | egg(from: Cell)

// Something that was seen to fall at tick `since`. By the rules it's in the street from then on.
pub data Fall { what: Faller, since: Int }

// Returns the pieces that have come to rest in the street.
pub fn Season.litter(self) -> List<(Size, Spot)> {
  var found = List<(Size, Spot)>()
  for at, piece in @site.pieces.all {
    is_falling = @falls.any(fall => fall.what is :piece(falling, _) and falling == at)
    if piece.place is :street(spot) and not is_falling { found.push((at, spot)) }
  }

  found
}

// A piece that a crow has finished with is either in the nest or falls. Returns true if it falls.
fn Season.start_fall_unless_kept(edit self, outcome: Outcome) -> Bool {
  if @site.pieces.is_built_in(outcome.piece) { return false }
  @falls.push(Fall { what: :piece(outcome.piece, outcome.last_pose), since: @ticks })
  true
}

// Lets the eggs follow the pieces that have left the nest since `before`, and returns how many of
// each fell. It can't take the whole season, whose claim is broken until the eggs have followed.
fn follow_falls(
  before: [Piece],
  site: Nest,
  edit clutch: Clutch,
  edit falls: List<Fall>,
  now: Int,
) -> (Int, Int) {
  spec lost = (old clutch.lying).filter(place => not site.pieces.structure().bears(place))
  claim clutch.lying == (old clutch.lying).filter(place => site.pieces.structure().bears(place))
  claim clutch.broken == old clutch.broken + lost.size and result.1 == lost.size
  claim eggs_in(falls) == eggs_in(old falls) + lost.map(_ => now)

  var pieces = 0
  for at, piece in before {
    invariant eggs_in(falls) == eggs_in(old falls)

    if piece.place is :nest(pose) and not site.pieces.is_built_in(at) {
      falls.push(Fall { what: :piece(at, pose), since: now })
      pieces += 1
    }
  }

  eggs = clutch.settle(site)
  for at, place in eggs {
    invariant eggs_in(falls) == eggs_in(old falls) + eggs[..at].map(_ => now)

    falls.push(Fall { what: :egg(place), since: now })
  }

  (pieces, eggs.size)
}

spec fn eggs_in(falls: [Fall]) -> [Int] {
  falls.filter(fall => fall.what is :egg(_)).map(fall => fall.since)
}
