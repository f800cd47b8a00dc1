test "a piece under the awning is never found, until it's kicked out" {
  var season = with_pegs(1)
  season.leave_at(:hanger, 12)
  for _ in 0..400 { _ = season.tick() }
  expect season.site.pieces.all[0].source is none

  season.walk(10 - season.street.player)
  expect not season.kick()
  season.walk(1)
  expect season.kick()
  season.walk(35)
  for _ in 0..400 { _ = season.tick() }
  expect season.site.pieces.all[0].source == 18
}
