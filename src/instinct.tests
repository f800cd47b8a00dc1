import ./fixtures { build, good_pegs }

test "with pegs in reach, the crows close the cup and keep it clear" {
  site = build(each(0..4), good_pegs)
  expect site.built_marks() == wall.marks.size
  for (_, body) in site.surroundings().bodies {
    expect body.dots.all(dot => not wall.is_in_cup(dot) and not site.ledge.covers(dot.cell()))
  }
}

test "a peg that's out of reach holds nothing" {
  site = build(1, [(0, 0), (44, 0)])
  expect site.pieces.joints.size > 0
  expect site.pieces.joints.all(joint => joint.holder is not :peg(_))
}
