test "two crows don't both get one piece" {
  var season = with_pegs(each(0..8))
  season.leave_at(:hanger, 64)
  for _ in 0..150 {
    _ = season.tick()
    expect season.crows.count(crow => not crow.is_idle()) <= 1
  }
}

test "both crows shun a dropped piece for 10 seconds, and then come back for it" {
  // With no peg, there's nothing to tie string to.
  var season = Season(each(0..4))
  season.street.cat.nap = 1000
  season.leave_at(:string, 30)
  while not season.tick().any(news => news is :dropped(_, _)) {}

  // It may have landed under the awning, where it would never be found.
  season.site.slide(0, 30)
  for _ in 0..100 {
    expect Bird.all.all(bird => season.findable_by(bird).is_empty())
    expect season.crows.all(crow => crow.is_idle())
    _ = season.tick()
  }

  expect Bird.all.any(bird => season.findable_by(bird) == [(0, 30)])
  for _ in 0..200 {
    if season.site.pieces.all[0].place is :street(_) { _ = season.tick() }
  }

  expect season.site.pieces.all[0].place is :beak(_)
}
