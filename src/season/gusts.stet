// When a gust strikes, and what it does to the spring.
part of season

// How far into its day a gale's last gust strikes, in ticks.
const last_gust = 90

// Returns today's gale, or else the next one.
pub fn Season.next_gale(self) -> Gale? { @gales.first_where(gale => gale.day >= @day()) }

pub fn Season.is_stormy(self) -> Bool { @next_gale()?.day == @day() }

// A gale is three gusts that rise to its peak. Any other day has one, from the side that the next
// gale will come from, and much weaker.
fn Season.gust_due(self) -> Gust? {
  claim result == gust_at(@gales, @ticks)

  peak = (try @next_gale()).peak
  below_peak = match (@is_stormy(), @ticks % ticks_per_day) {
    (true, 30) => 2
    (true, 60) => 1
    (true, season.last_gust) => 0
    (false, 60) => 5
    else => return none
  }

  Gust { ..peak, force: peak.force - below_peak }
}

fn Season.blow(edit self, gust: Gust) -> News {
  claim @prospect() == (old self).prospect().struck_by(gust)
  claim @clutch.lying.size + @clutch.broken == old @clutch.lying.size + old @clutch.broken
  claim result is :gusted(_, _, eggs) and eggs == @clutch.broken - old @clutch.broken
  claim @site.pieces.all.size == old @site.pieces.all.size

  // Wire is too heavy to blow along the ground.
  for (piece, spot) in @litter() {
    invariant is_nest_untouched(old @site.pieces.all, @site.pieces.all)
    invariant @site.pieces.all.size == old @site.pieces.all.size
    invariant every at, each in old @site.pieces.all { @site.pieces.all[at].kind == each.kind }
    invariant @structure() == (old self).structure()

    if @is_stormy() and @site.pieces.all[piece].kind is not :hanger {
      @site.slide(piece, within_street(spot + gust.from.heading * @rng.between(0, 3)))
    }
  }

  before = copy @site.pieces.all
  gust.blow(edit @site)
  @gust = (gust, @ticks)
  (pieces, eggs) = follow_falls(before, @site, edit @clutch, edit @falls, @ticks)
  :gusted(gust, pieces, eggs)
}
