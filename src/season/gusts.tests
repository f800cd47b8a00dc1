// Each row has a gale's day, the force of each day's gust before it, and the forces of its own.
// These tests write their numbers out, so that a change to a constant is noticed.
const gusts_by_gale = [
  (5, 3, [6, 7, 8]),
  (9, 6, [9, 10, 11]),
  (13, 8, [11, 12, 13]),
  (16, 9, [12, 13, 14]),
  (19, 10, [13, 14, 15]),
]

test "every gust of a spring comes on its day, with its force, from its gale's side" (seed: u16) {
  var season = Season(seed), gusts = List<(Int, Gust)>()
  while season.ticks < 19 * 120 {
    season.ending = none  // With no eggs, it would be over on day 13.
    for news in season.tick() {
      if news is :gusted(gust, _, _) { gusts.push((season.ticks, gust)) }
    }
  }

  var expected = List<(Int, Gust)>(), today = 1
  for at, (day, breeze, forces) in gusts_by_gale {
    from = season.gales[at].peak.from
    expect season.gales[at] == Gale { day, peak: Gust { from, force: forces[2] } }
    for calm in today..day {
      expected.push((120 * (calm - 1) + 60, Gust { from, force: breeze }))
    }

    for count, force in forces {
      expected.push((120 * (day - 1) + 30 * (count + 1), Gust { from, force }))
    }

    today = day + 1
  }

  expect gusts == expected
}

test "each gale can come from either side" {
  at = each(0..5)
  expect Set.of(List.filled_by(20, seed => Season(seed).gales[at].peak.from)).size == 2
}

test "a gale blows twigs and string downwind, and no other gust moves what's in the street" {
  var season = Season(each(0..4))
  for kind in Kind.all {
    for _ in 0..6 { _ = season.leave(kind) }
  }

  season = left_alone(season, 4 * 120)
  expect season.litter().size == 18 and season.litter().all(((_, spot)) => spot == 40)

  season = left_alone(season, 5 * 120)
  blown = season.litter().map(((_, spot)) => (spot - 40) * season.gales[0].peak.from.heading)
  expect blown[..6].all(distance => distance == 0) and blown.all(distance => distance >= 0)
  expect blown[6..12].sum() > 0 and blown[12..].sum() > 0
}
