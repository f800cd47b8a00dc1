import ./fixtures { bare_nest, bring, hanging_nest, pose }

fn standing_after(take site: Nest, from: Side, force: Int) -> List<Bool> {
  Gust { from, force }.blow(edit site)
  site.pieces.all.map(piece => piece.place is :nest(_))
}

test "an exposed piece stands a gust that equals its hold, and no more" {
  var site = bare_nest()
  bring(edit site, :twig, [pose(26, 39, 42, 39)])
  hold = site.pieces.hold(0)
  expect hold > 0
  expect standing_after(site, :west, hold)[0] and not standing_after(site, :west, hold + 1)[0]
}

test "a piece that's behind others is sheltered, from that side alone" {
  site = hanging_nest()
  force = site.pieces.hold(2) + 1
  expect standing_after(site, :west, force) == [true, true, false]
  expect standing_after(site, :east, force) == [true, true, true]
}

test "what's stripped lands downwind" {
  var site = hanging_nest()
  from = each(Side.all)
  Gust { from, force: 20 }.blow(edit site)
  expect site.pieces.all[2].place is :street(spot) and (spot - 22) * from.heading > 0
}

test "each gale is worse than the last" (seed: u32, is_hard: Bool) {
  var rng = random.new(seed)
  gales = pick_gales(is_hard, edit rng)
  for at in 1..gales.size {
    expect gales[at].day > gales[at - 1].day and gales[at].peak.force > gales[at - 1].peak.force
  }
}
