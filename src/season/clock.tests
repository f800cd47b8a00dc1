test "a cup that's finished on day 13 is too late" {
  var season = ready_on(13)
  expect season.tick().is_empty() and season.ending == :no_eggs
}

test "a broken egg isn't replaced, and the spring ends once no more can be laid" {
  (laid, last_day) = each((1, 13), (4, 9))
  var season = ready_on(6)
  while season.clutch.lying.size < laid { _ = season.tick() }

  // With no ledge under it, the whole nest comes down with its pegs.
  season.site.tear_out([:ledge], 0)
  var reported = 0
  for peg in copy season.site.pegs {
    if season.pull_peg(peg) is [:unpegged(_, eggs)] { reported += eggs }
  }

  expect season.clutch.lying.is_empty() and season.clutch.broken == laid and reported == laid
  while season.ending is none { _ = season.tick() }
  expect season.ending == :eggs_lost and season.day() == last_day
}

test "only the eggs that are still in the nest hatch" {
  var season = ready_on(6)
  while season.clutch.lying.size < 4 { _ = season.tick() }
  for piece in eggs.bed(season.site, season.clutch.lying[3]) { season = without(season, piece) }

  left = season.clutch.lying.size
  expect 0 < left < 4 and left_alone(season, 20 * 120).ending == :hatched(left)
}
