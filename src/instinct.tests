import ./fixtures { bare_nest }
import ./support { Cell }

// Has a crow bring every piece once, hangers first.
fn build(seed: Int, pegs: [(Int, Int)]) -> Nest {
  var site = bare_nest(), rng = random.new(seed)
  for (column, row) in pegs { site.fix_peg(Cell { column, row }) }
  for kind in Kind.all {
    while site.pieces.leave(kind, 60) {
      piece = site.pieces.all.size - 1
      site.pieces.pick_up(piece, :hen)
      tried = positions_to_try(site, piece, edit rng)
      expect tried.size == tries_per_piece
      promised = tried.map(pose => site.hold_at(piece, pose)).max()
      site.keep_best(piece, tried, 20)
      expect site.pieces.hold(piece) == promised
    }
  }

  site
}

test "with pegs in reach, the crows close the cup and keep it clear" {
  site = build(each(0..4), [(9, 5), (35, 5), (28, 11)])
  expect site.built_marks() == wall.marks.size
  for (_, body) in site.surroundings().bodies {
    expect body.dots.all(dot => not wall.is_in_cup(dot) and not site.ledge.covers(dot.cell()))
  }
}

test "a peg that's out of reach holds nothing" {
  site = build(1, [(0, 0), (44, 0)])
  expect site.pieces.joints.size > 0
  expect site.pieces.joints.all(joint => joint.holder is not :peg(_))
}
