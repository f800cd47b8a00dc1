// Nests for tests.
import random
import ./instinct { positions_to_try, tries_per_piece }
import ./nest { Nest }
import ./shape { Dot, Kind, Pose }
import ./support { Cell }
import ./wall { Ledge }

// This is at dot (70, 25).
pub const peg = Cell { column: 35, row: 6 }

pub fn pose(x: Int, y: Int, to_x: Int, to_y: Int) -> Pose {
  Pose { from: Dot { x, y }, to: Dot { x: to_x, y: to_y } }
}

// The ledge runs from dot 24 to dot 41.
pub fn bare_nest() -> Nest { Nest(Ledge { first: 12, last: 20 }) }

// Has a crow bring a new piece, and try these positions.
pub fn bring(edit site: Nest, kind: Kind, tried: [Pose]) {
  piece = site.pieces.all.size
  _ = site.leave(kind, 60)
  site.pick_up(piece, :hen)
  site.keep_best(piece, tried, 20)
}

// A hanger on the peg, a second one hooked on that, and a twig that rests on the second, across the
// floor of the cup.
pub fn hanging_nest() -> Nest {
  var site = bare_nest()
  site.fix_peg(peg) catch _ { panic("the peg was refused") }
  bring(edit site, :hanger, [pose(70, 25, 66, 34)])
  bring(edit site, :hanger, [pose(59, 31, 54, 40)])
  bring(edit site, :twig, [pose(51, 35, 38, 35)])
  site
}

pub const hooked_hanger = pose(70, 25, 80, 25)
pub const resting_twig = pose(73, 15, 87, 15)

// A hanger that's hooked on the peg, and a twig that rests on it, with no other joints.
pub fn twig_on_a_hanger() -> Nest {
  var site = bare_nest()
  site.fix_peg(peg) catch _ { panic("the peg was refused") }
  bring(edit site, :hanger, [hooked_hanger])
  bring(edit site, :twig, [resting_twig])
  site
}

// Has a crow bring every piece once, hangers first. Each has to end up held just as well as its
// best try promised.
pub fn build(seed: Int, pegs: [(Int, Int)]) -> Nest {
  var site = bare_nest(), rng = random.new(seed)
  for (column, row) in pegs { site.fix_peg(Cell { column, row }) }
  for kind in Kind.all {
    while site.leave(kind, 60) {
      piece = site.pieces.all.size - 1
      site.pick_up(piece, :hen)
      tried = positions_to_try(site, piece, edit rng)
      expect tried.size == tries_per_piece
      promised = tried.map(pose => site.hold_at(piece, pose)).max()
      site.keep_best(piece, tried, 20)
      expect site.pieces.hold(piece) == promised
    }
  }

  site
}

pub const good_pegs = [(9, 5), (35, 5), (28, 11)]
