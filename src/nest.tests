import ./fixtures {
  bare_nest, bring, build, good_pegs, hanging_nest, hooked_hanger, peg, pose, resting_twig,
  twig_on_a_hanger,
}

test "a crow keeps the best supported position, wherever that came among its tries" {
  (in_the_air, on_the_ledge, on_the_peg) =
    (pose(10, 5, 10, 15), pose(28, 29, 23, 38), pose(70, 25, 70, 35))
  var site = bare_nest(), tried: List<Pose> = [in_the_air, pose(33, 49, 33, 39), on_the_ledge]
  site.fix_peg(peg)
  tried.insert(each(0..=3), on_the_peg)
  bring(edit site, :hanger, tried)
  expect site.pieces.all[0].place == :nest(on_the_peg) and site.pieces.hold(0) == 12
}

test "a crow drops a piece that holds nowhere" {
  var site = bare_nest()
  bring(edit site, :twig, [pose(40, 39, 56, 39), pose(5, 5, 20, 5)])
  bring(edit site, :twig, [])
  expect site.pieces.all.all(piece => piece.place == :street(20))
}

test "the first of two equal positions is kept" {
  var site = bare_nest()
  bring(edit site, :twig, [pose(26, 39, 42, 39), pose(24, 39, 40, 39)])
  expect site.pieces.all[0].place == :nest(pose(26, 39, 42, 39)) and site.pieces.hold(0) == 8
}

test "pulling a peg brings down all that hung from it" {
  var site = hanging_nest()
  expect site.pieces.all.all(piece => piece.place is :nest(_))
  site.pull_peg(peg)
  expect site.pegs.is_empty() and site.pieces.all.all(piece => piece.place is :street(_))
}

test "a peg goes only on bare wall, and there are three" {
  var site = hanging_nest()
  expect site.fix_peg(wall.heart.cell()) fails :in_the_nest
  expect site.fix_peg(Dot { x: 72, y: 37 }.cell()) fails :in_the_nest
  expect site.fix_peg(peg) fails :taken
  expect site.fix_peg(Cell { column: 15, row: wall.ledge_row }) fails :taken
  expect site.fix_peg(Cell { column: -1, row: 0 }) fails :off_the_wall
  for column in 0..2 { site.fix_peg(Cell { column, row: 0 }) }
  expect site.fix_peg(Cell { column: 2, row: 0 }) fails :none_left
}

test "a piece is braced by something that hangs only from it" {
  var site = bare_nest()
  bring(edit site, :twig, [pose(24, 39, 46, 39)])
  expect site.pieces.hold(0) == 8
  bring(edit site, :string, [pose(46, 40, 46, 52)])
  expect site.pieces.joints.filter(joint => joint.piece == 1).map(joint => joint.holder)
    == [:piece(0)]
  expect site.pieces.hold(0) == 9
}

test "a twig that rests on a hanger has a hold of 10, and 11 once it's woven" {
  var site = twig_on_a_hanger()
  expect site.pieces.joints.map(joint => joint.grip) == [:hooked, :resting]
  expect site.pieces.hold(1) == 10 and site.pieces.can_weave(1) and not site.pieces.can_weave(0)
  site.weave(1)
  expect site.pieces.joints.map(joint => joint.grip) == [:hooked, :woven]
  expect site.pieces.hold(1) == 11 and not site.pieces.can_weave(1)
}

test "a twig that rests only on the ledge has nothing to weave" {
  var site = bare_nest()
  bring(edit site, :twig, [pose(26, 39, 42, 39)])
  expect site.pieces.is_built_in(0) and not site.pieces.can_weave(0)
}

test "a crow's tries go by the woven slack" {
  var site = twig_on_a_hanger()
  _ = site.leave(:string, 20)
  from_the_twig = pose(87, 16, 87, 30)
  expect site.hold_at(2, from_the_twig) == 9
  site.weave(1)
  expect site.hold_at(2, from_the_twig) == 10
}

test "a piece that falls loses its weaving" {
  var site = twig_on_a_hanger()
  site.weave(1)
  site.pull_peg(peg)
  site.fix_peg(peg)
  for piece, where_it_was in [hooked_hanger, resting_twig] {
    site.pick_up(piece, :hen)
    site.keep_best(piece, [where_it_was], 20)
  }

  expect site.pieces.joints.map(joint => joint.grip) == [:hooked, :resting]
}

test "weaving a whole nest, a piece at a time, changes only grips and lowers no hold" {
  var site = build(each(0..6), good_pegs)
  for piece in 0..site.pieces.all.size {
    before = copy site.pieces
    site.weave(piece)
    after = site.pieces
    expect after.all == before.all and after.joints.size == before.joints.size
    expect before.can_weave(piece) == (after.joints != before.joints)
    for at, joint in before.joints {
      is_kept = joint.piece != piece or joint.holder is :ledge or joint.grip is :hooked | :tied
      expect after.joints[at] == if is_kept { joint } else { Joint { ..joint, grip: :woven } }
    }

    for other in 0..after.all.size { expect after.hold(other) >= before.hold(other) }
  }
}
