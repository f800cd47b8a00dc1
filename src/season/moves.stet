// What the player can do with the pieces and the pegs. Offering a peanut is in weaving.stet.
part of season

const kick_distance = 6

pub fn Season.walk(edit self, steps: Int) {
  claim @site.pieces.all == old @site.pieces.all
  claim @prospect() == (old self).prospect()

  @street.walk(steps)
}

// Leaves a piece at the player's feet. Returns false if there are no more of that kind.
pub fn Season.leave(edit self, kind: Kind) -> Bool {
  spec left = Piece { kind, place: :street(old @street.player) }
  claim result == ((old @site.pieces).in_bag(kind) > 0)
  claim @site.pieces.all
    == if result { old @site.pieces.all + [left] } else { old @site.pieces.all }
  claim is_nest_untouched(old @site.pieces.all, @site.pieces.all)
  claim @prospect() == (old self).prospect()

  @site.leave(kind, @street.player)
}

// Returns the pieces that are at the player's feet, or beside them.
pub fn Season.underfoot(self) -> List<(Size, Spot)> {
  @litter().filter(((_, spot)) => (spot - @street.player).abs() <= 1)
}

// Kicks what's underfoot the way that the player is facing. Returns false if there's nothing.
pub fn Season.kick(edit self) -> Bool {
  claim is_nest_untouched(old @site.pieces.all, @site.pieces.all)
  claim @prospect() == (old self).prospect()

  kicked = @underfoot()
  for (piece, spot) in kicked {
    @site.slide(piece, within_street(spot + kick_distance * @street.facing))
  }

  not kicked.is_empty()
}

pub fn Season.fix_peg(edit self, cell: Cell) {
  claim @site.pieces.all == old @site.pieces.all
  claim @prospect() == (old self).prospect()

  @site.fix_peg(cell)
}

pub fn Season.pull_peg(edit self, cell: Cell) -> List<News> {
  // Just what's left with no chain falls, and then just the eggs that have nothing under them.
  claim @structure() == (old self).structure().without([:peg(cell)])
  claim @clutch.lying == (old @clutch.lying).filter(place => @structure().bears(place))
  claim @follows_offer(old @offer, result)

  before = copy @site.pieces.all
  @site.pull_peg(cell)
  (pieces, eggs) = follow_falls(before, @site, edit @clutch, edit @falls, @ticks)
  var news: List<News> = [:unpegged(pieces, eggs)]
  if @let_offer_lapse() is some(piece) { news.push(:lapsed(piece)) }
  news
}

// Whether the nest has just the pieces that it had before, each where it was.
spec fn is_nest_untouched(before: [Piece], after: [Piece]) -> Bool {
  after.size >= before.size and every at, piece in after {
    if at < before.size and before[at].place is :nest(_) {
      piece == before[at]
    } else {
      piece.place is not :nest(_)
    }
  }
}
