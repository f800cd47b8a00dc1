import ./fixtures { bare_nest, bring, hanging_nest, peg, pose }

test "a crow keeps the best supported position, wherever that came among its tries" {
  (in_the_air, on_the_ledge, on_the_peg) =
    (pose(10, 5, 10, 15), pose(28, 29, 23, 38), pose(70, 25, 70, 35))
  var site = bare_nest(), tried: List<Pose> = [in_the_air, pose(33, 49, 33, 39), on_the_ledge]
  site.fix_peg(peg)
  tried.insert(each(0..=3), on_the_peg)
  bring(edit site, :hanger, tried)
  expect site.pieces.all[0].place == :nest(on_the_peg) and site.pieces.hold(0) == 12
}

test "a crow drops a piece that holds nowhere" {
  var site = bare_nest()
  bring(edit site, :twig, [pose(40, 39, 56, 39), pose(5, 5, 20, 5)])
  bring(edit site, :twig, [])
  expect site.pieces.all.all(piece => piece.place == :street(20))
}

test "the first of two equal positions is kept" {
  var site = bare_nest()
  bring(edit site, :twig, [pose(26, 39, 42, 39), pose(24, 39, 40, 39)])
  expect site.pieces.all[0].place == :nest(pose(26, 39, 42, 39)) and site.pieces.hold(0) == 8
}

test "pulling a peg brings down all that hung from it" {
  var site = hanging_nest()
  expect site.pieces.all.all(piece => piece.place is :nest(_))
  site.pull_peg(peg)
  expect site.pegs.is_empty() and site.pieces.all.all(piece => piece.place is :street(_))
}

test "a peg goes only on bare wall, and there are three" {
  var site = hanging_nest()
  expect site.fix_peg(wall.heart.cell()) fails :in_the_nest
  expect site.fix_peg(Dot { x: 72, y: 37 }.cell()) fails :in_the_nest
  expect site.fix_peg(peg) fails :taken
  expect site.fix_peg(Cell { column: 15, row: wall.ledge_row }) fails :taken
  expect site.fix_peg(Cell { column: -1, row: 0 }) fails :off_the_wall
  for column in 0..2 { site.fix_peg(Cell { column, row: 0 }) }
  expect site.fix_peg(Cell { column: 2, row: 0 }) fails :none_left
}

test "a piece is braced by something that hangs only from it" {
  var site = bare_nest()
  bring(edit site, :twig, [pose(24, 39, 46, 39)])
  expect site.pieces.hold(0) == 8
  bring(edit site, :string, [pose(46, 40, 46, 52)])
  expect site.pieces.joints.filter(joint => joint.piece == 1).map(joint => joint.holder)
    == [:piece(0)]
  expect site.pieces.hold(0) == 9
}
