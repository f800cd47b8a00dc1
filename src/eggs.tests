import ./fixtures { bare_nest, bring, build, good_pegs, hanging_nest, peg, pose }

fn full_clutch(site: Nest) -> Clutch {
  var clutch = Clutch.new()
  while clutch.lay(site) {}
  clutch
}

test "the hen lays only in a cup, and four eggs at most" {
  expect full_clutch(bare_nest()).lying.is_empty() and full_clutch(hanging_nest()).lying.is_empty()
  site = build(0, good_pegs)
  expect full_clutch(site).lying.size == 4
  expect Clutch { broken: 3 }.next_place(site) is not none
  expect Clutch { broken: 4 }.next_place(site) is none
}

test "an egg falls when the chain under it goes" {
  var site = hanging_nest(), clutch = Clutch { lying: [places[0]] }
  expect clutch.settle(site).is_empty()
  site.pull_peg(peg)
  expect clutch.settle(site) == [places[0]] and clutch == Clutch { broken: 1 }
}

test "the chain under an egg runs through both hangers to the peg" {
  site = hanging_nest()
  expect chain_under(site, places[0]).map(joint => joint.holder)
    == [:piece(1), :piece(0), :peg(peg)]
  expect find_key_hanger(site, places[..2])
    == KeyHanger { piece: 0, carries: 2, would_fall: 2, added_slack: 0 }
}

test "no hanger is named if the eggs lie on twigs on the ledge" {
  var site = bare_nest()
  bring(edit site, :hanger, [pose(22, 29, 26, 39)])
  bring(edit site, :twig, [pose(36, 39, 43, 34)])
  bring(edit site, :twig, [pose(40, 39, 42, 32)])
  expect chain_under(site, places[0]).last()?.holder == :ledge
  expect find_key_hanger(site, places) is none
}

test "what's said of the key hanger is what happens when it's torn out" {
  var site = build(each(0..6), good_pegs.first_items(each(0..=3)))
  var clutch = full_clutch(site)

  // Thin the nest out a piece at a time, so that fewer and fewer chains are left.
  for gone in reverse 0..site.pieces.all.size {
    named = find_key_hanger(site, clutch.lying)
    for piece in 0..12 {
      var damaged = copy site, left = copy clutch
      damaged.tear_out([:piece(piece)], 0)
      fell = left.settle(damaged).size
      expect fell <= (named?.would_fall else 0)
      if named is some(hanger) and hanger.piece == piece { expect fell == hanger.would_fall }
    }

    site.tear_out([:piece(gone)], 0)
    _ = clutch.settle(site)
  }
}
