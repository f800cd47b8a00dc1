// Springs for tests. These are here, and not in fixtures.tests, since they set a season's private
// fields. The season's own tests are beside its parts, in season/.
import ./fixtures { build, good_pegs }

pub fn with_pegs(seed: Int, pegs: [(Int, Int)] = good_pegs, is_hard: Bool = false) -> Season {
  var season = Season(seed, is_hard)
  for (column, row) in pegs { season.fix_peg(Cell { column, row }) }
  season
}

const one_pile: List<(Kind, Int)> = [(:hanger, 30), (:twig, 30), (:string, 30)]

// A new spring in which I've fixed these pegs, left all that I have of each kind in `piles` at its
// spot, and then walked off to `watch_from`.
pub fn stocked(
  seed: Int,
  pegs: [(Int, Int)] = good_pegs,
  is_hard: Bool = false,
  piles: [(Kind, Int)] = one_pile,
  watch_from: Int = 46,
) -> Season {
  var season = with_pegs(seed, pegs, is_hard)
  for (kind, spot) in piles {
    season.walk(spot - season.street.player)
    while season.leave(kind) {}
  }

  season.walk(watch_from - season.street.player)
  season
}

// A spring with this nest, and no wind.
pub fn calm_with(take site: Nest) -> Season { Season { ..Season(0), site, gales: [] } }

// A spring with this nest, and a gale on its first day that nothing can stand.
pub fn before_a_hurricane(take site: Nest) -> Season {
  Season { ..Season(0), site, gales: [Gale { day: 1, peak: Gust { from: :west, force: 30 } }] }
}

// A spring with no wind, whose cup is finished as this day begins.
fn ready_on(day: Int) -> Season {
  Season { ..calm_with(build(0, good_pegs)), ticks: (day - 1) * 120 }
}

// A spring with the player and the cat where this has them.
pub fn with_street(take season: Season, street: Street) -> Season { Season { ..season, street } }

// A spring with this nest in place of its own.
pub fn with_site(take season: Season, take site: Nest) -> Season { Season { ..season, site } }

// A spring with its crows where these are.
pub fn with_crows(take season: Season, take crows: List<Crow>) -> Season {
  Season { ..season, crows }
}

// A spring in which the hen has a twig, this far east of the middle of the cup.
pub fn with_hen_flying_in(take season: Season, east: Int) -> Season {
  _ = season.fly_in(:hen, :twig, east)
  season
}

// Weaves a piece at once, with no crow and no peanut.
pub fn with_woven(take season: Season, piece: Size) -> Season {
  season.site.weave(piece)
  season
}

// Tears a piece out of the nest, as a gust would.
pub fn without(take season: Season, piece: Size) -> Season {
  season.site.tear_out([:piece(piece)], 0)
  _ = season.clutch.settle(season.site)
  _ = season.let_offer_lapse()
  season
}

// Plays on until this tick or the end, with crows that rest, and so add no piece and lay no egg.
pub fn left_alone(take season: Season, until: Int) -> Season {
  for edit crow in season.crows { crow.errand = :resting(until) }
  season.last_egg_day = hatching_day
  while season.ticks < until and season.ending is none { _ = season.tick() }
  season
}

// The same, but it goes on past the end of the spring.
pub fn kept_going(take season: Season, until: Int) -> Season {
  while season.ticks < until {
    season.ending = none
    season = left_alone(season, until)
  }

  season
}

// Plays on until this tick or the end, with crows that add no piece, though the hen may lay.
pub fn left_to_lay(take season: Season, until: Int) -> Season {
  for edit crow in season.crows {
    if crow.errand is not :sitting(_) { crow.errand = :resting(0) }
  }

  for piece in 0..season.site.pieces.all.size { season.shunned_until[piece] = until + 1 }
  while season.ticks < until and season.ending is none { _ = season.tick() }
  season
}

fn Season.leave_at(edit self, kind: Kind, spot: Int) {
  @walk(spot - @street.player)
  _ = @leave(kind)
  @walk(46 - spot)
}

// Puts a crow this far east of the middle of the cup, with a new piece in its beak.
fn Season.fly_in(edit self, bird: Bird, kind: Kind, east: Int) -> Size {
  piece = @site.pieces.all.size
  _ = @site.leave(kind, 5)
  @site.pick_up(piece, bird)
  @crows[Int(bird)] = Crow { bird, at: wall.heart.moved(east, 0), errand: :carrying }
  piece
}

fn Season.hired(self) -> List<Bird> {
  @crows.filter(crow => crow.is_hired()).map(crow => crow.bird)
}
