// The spring's gales, and what a gust does to the nest.
import random { Rng }
import ./calendar
import ./nest { Nest }
import ./shape { Body }
import ./structure { is_in_front }
import ./support { Holder }

// Where a wind comes from. `heading` is the way that it blows along the street.
pub table Side | heading: Int {
  west         | 1
  east         | -1
}

pub data Gust { from: Side, force: Int }

// A gale lasts for one day, and `peak` is its strongest gust.
pub data Gale { day: Int, peak: Gust } where peak.force > 0

// How much less a gust pulls on a piece that's behind others.
const shelter = 3

// A piece is exposed if it's the first that the wind meets on this many rows of dots.
const exposed_rows = 2

// The gales come on the same days each spring, and get worse. Every gust is reckoned from a gale's
// peak, so a hard spring only has to raise those.
pub fn pick_gales(is_hard: Bool, edit rng: Rng) -> List<Gale> {
  claim result.map(gale => (gale.day, gale.peak.force)) == calendar.all_gales(is_hard)

  var gales = List<Gale>()
  for (day, force) in [(5, 8), (9, 11), (13, 13), (16, 14), (19, 15)] {
    from: Side = if rng.chance(0.5) { :west } else { :east }
    gales.push(Gale { day, peak: Gust { from, force: if is_hard { force + 1 } else { force } } })
  }

  gales
}

fn is_exposed(body: Body, bodies: [(Size, Body)], from: Side) -> Bool {
  claim result == (body.dots.count(dot => is_in_front(bodies, dot, from)) >= 2)

  leading = body.dots.filter(dot => {
    bodies.all(((_, other)) => {
      other.dots.all(ahead => ahead.y != dot.y or (dot.x - ahead.x) * from.heading <= 0)
    })
  })

  leading.size >= exposed_rows
}

// Returns the pieces that this gust pulls on harder than they're held.
pub fn Gust.strips(self, site: Nest) -> List<Holder> {
  // A piece that's held as firmly as the gust blows is never torn out.
  claim every gone in result { gone is :piece(piece) and site.pieces.hold(piece) < @force }

  // It tears out all that's held less firmly than it pulls, and nothing else.
  claim result == site.pieces.structure().stripped_by(self)

  bodies = site.surroundings().bodies
  var stripped = List<Holder>()
  spec standing = site.pieces.structure()
  for at, (piece, body) in bodies {
    invariant stripped
      == bodies[..at]
        .filter(((each, shape)) => standing.gives_way(each, shape, self))
        .map(((each, _)) => Holder.piece(each))

    // Shelter is slow to work out, and most pieces don't need it.
    hold = site.pieces.hold(piece)
    if hold >= @force { continue }
    pull = if is_exposed(body, bodies, @from) { @force } else { @force - shelter }
    if pull > hold { stripped.push(:piece(piece)) }
  }

  stripped
}

pub fn Gust.blow(self, edit site: Nest) {
  claim site.pieces.structure() == (old site).pieces.structure().after(self)

  site.tear_out(@strips(site), @from.heading * @force)
}
