import ../fixtures { hanging_nest, twig_on_a_hanger }

// A calm spring in which a peanut is offered for a twig that rests on a hanger.
fn calm_with_an_offer() -> Season {
  var season = calm_with(twig_on_a_hanger())
  season.toggle_offer(1)
  season
}

// Ticks until the offer has ended, and returns the news of that last tick.
fn Season.see_offer_out(edit self) -> List<News> {
  for _ in 0..240 {
    news = @tick()
    if @offer is none { return news }
  }

  panic("the offer still stands")
}

fn Season.tick_until_weaving(edit self, worked: Int) {
  while not @crows.any(crow => crow.errand == :weaving(worked)) { _ = @tick() }
}

test "a crow works at the piece for 2 seconds, and only then is it woven and the peanut eaten" {
  var season = calm_with_an_offer(), worked = 0, news = List<News>()
  while news.is_empty() {
    expect season.peanuts == 3 and season.site.pieces.hold(1) == 10
    if season.crows[0].errand is :weaving(_) {
      expect season.site.pieces.body(1).is_near(season.crows[0].at, 3)
      worked += 1
    }

    news = season.tick()
  }

  expect news == [:woven(:hen, 1, 11)] and worked == 20
  expect season.peanuts == 2 and season.site.pieces.hold(1) == 11 and season.offer is none
  expect season.crows.all(crow => crow.is_idle())
}

test "the crow with the shorter flight to the cup takes the job in the first tick, the hen in a tie" {
  (right, down, taker): (Int, Int, Bird) =
    each((19, 0, :cock), (-19, 19, :cock), (20, 0, :hen), (0, 20, :hen), (-21, 0, :hen))
  errand: crow.Errand = each(:resting(30), :searching(wall.heart), :fetching(2))
  var season = calm_with_an_offer()
  _ = season.site.leave(:twig, 30)
  season.crows = [
    Crow { bird: :hen, at: wall.heart.moved(20, 0), errand },
    Crow { bird: :cock, at: wall.heart.moved(right, down), errand },
  ]
  expect season.tick().is_empty() and season.hired() == [taker]
}

test "the nearer crow lets go of its piece, which lands below its beak, and its mate keeps its own" {
  (near, far) = each((Bird.hen, Bird.cock), (Bird.cock, Bird.hen))
  (east, column) = each((-30, 7), (1, 22), (41, 42))
  var season = calm_with_an_offer()
  (piece, other) = (season.fly_in(near, each(Kind.all), east), season.fly_in(far, :twig, 90))
  expect season.tick() == [:let_go(near, piece)] and season.hired() == [near]
  expect season.site.pieces.all[piece].place == :street(column) and season.peanuts == 3
  expect season.site.pieces.all[other].place == :beak(far)
}

test "of two crows in one place the hen lets go, and neither does if the offer is refused" {
  var season = calm_with(twig_on_a_hanger())
  (hers, his) = (season.fly_in(:hen, :twig, 30), season.fly_in(:cock, :twig, 30))
  if each(true, false) {
    season.toggle_offer(1)
    expect season.tick() == [:let_go(:hen, hers)] and season.hired() == [:hen]
  } else {
    season.peanuts = 0
    expect season.toggle_offer(1) fails :no_peanut
    expect season.tick().is_empty() and season.site.pieces.carried_by(:hen) == hers
  }

  expect season.site.pieces.carried_by(:cock) == his
}

test "either crow may fetch a piece that was let go as soon as it lands, even if the offer has ended" {
  var season = calm_with_an_offer()
  piece = season.fly_in(each(Bird.all), :twig, 10)
  _ = season.tick()
  season.toggle_offer(1)
  for _ in 0..12 {
    expect season.litter().is_empty()
    season = left_alone(season, season.ticks + 1)
  }

  expect Bird.all.all(bird => season.findable_by(bird) == [(piece, 27)]) and season.peanuts == 3
  for _ in 0..200 {
    if season.site.pieces.all[piece].place is :street(_) { _ = season.tick() }
  }

  expect season.site.pieces.all[piece].place is :beak(_)
}

test "a crow that's trying its piece comes at once, but keeps the best so far if any of those holds" {
  (in_the_air, on_the_ledge) = (fixtures.pose(2, 2, 12, 2), fixtures.pose(26, 39, 40, 39))
  on_the_hanger = fixtures.pose(59, 31, 54, 40)
  bird = each(Bird.all)
  var season = calm_with(hanging_nest())
  season.toggle_offer(2)
  piece = season.fly_in(bird, :twig, 4)
  poses = [in_the_air, on_the_ledge, in_the_air, on_the_hanger, in_the_air]
  holds = poses.map(pose => season.site.hold_at(piece, pose))
  expect holds[0] == 0 and 0 < holds[1] < holds[3]

  (ticks, place): (Int, pieces.Place) = each(
    (4, :street(24)),
    (5, :nest(on_the_ledge)),
    (14, :nest(on_the_ledge)),
    (24, :nest(on_the_hanger)),
  )
  season.crows[Int(bird)].errand = :trying(poses, ticks)
  news: News = if place is :nest(_) { :kept(bird, piece) } else { :let_go(bird, piece) }
  expect season.tick() == [news] and season.hired() == [bird]
  expect season.site.pieces.all[piece].place == place
}

test "while the hen is laying, her mate takes the job however far off he is, if his beak is empty" {
  var season = calm_with_an_offer()
  season.crows[0] = Crow { bird: :hen, at: wall.heart, errand: :sitting(12) }
  expect season.tick().is_empty() and season.hired() == [:cock]
}

test "while the hen is laying her mate keeps his piece, and once she's done the nearer crow comes" {
  var season = calm_with_an_offer()
  season.crows[0] = Crow { bird: :hen, at: wall.heart.moved(60, 0), errand: :sitting(12) }
  piece = season.fly_in(:cock, :twig, 10)
  while season.crows[0].is_laying() { expect season.tick().is_empty() and season.hired() == [] }
  expect season.tick().is_empty() and season.hired() == [:hen]
  expect season.site.pieces.carried_by(:cock) == piece
}

test "the crow that has the job waits for as long as its mate is at work" {
  (first, second) = each((Bird.hen, Bird.cock), (Bird.cock, Bird.hen))
  var season = calm_with_an_offer()
  season.crows[Int(first)].at = wall.heart
  _ = season.fly_in(second, :string, 10)
  season.crows[Int(second)].errand = :trying(List.filled(20, fixtures.pose(2, 2, 12, 2)), 0)
  for _ in 0..100 {
    _ = season.tick()
    expect season.hired() == [first] and season.crows.all(crow => crow.errand is not :weaving(_))
  }

  expect season.see_offer_out() == [:woven(first, 1, 11)]
}

test "a crow keeps the job if I move the offer, though its mate is nearer by then" {
  var season = ready_on(1)
  season.toggle_offer(season.site.pieces.weavable()[0])
  _ = season.tick()
  season.crows[1].at = wall.heart
  season.toggle_offer(season.site.pieces.weavable()[1])
  expect season.see_offer_out() is [:woven(:hen, _, _)]
}

test "a weaver makes way for the hen to lay, and then finishes" {
  var season = ready_on(6), worked = 0
  season.toggle_offer(season.site.pieces.weavable()[0])
  season.crows[1] = Crow { bird: :cock, at: wall.heart, errand: :weaving(0) }
  season.crows[0].at = wall.heart.moved(20, 0)
  while season.offer is not none {
    before = copy season.crows[1].errand
    if season.tick().has(:laid) { expect 0 < worked < 20 and before == :hired(worked) }
    if before is :weaving(_) and season.crows[1].errand is not :hired(_) { worked += 1 }
  }

  expect worked == 20 and season.peanuts == 2 and season.clutch.lying.size == 1
}

test "moving the offer restarts the work, and only the new piece is woven" {
  var season = ready_on(1)
  (first, second) = (season.site.pieces.weavable()[0], season.site.pieces.weavable()[1])
  season.toggle_offer(first)
  season.tick_until_weaving(19)
  season.toggle_offer(second)
  season.tick_until_weaving(0)
  start = season.ticks
  expect season.see_offer_out() is [:woven(:hen, piece, _)] and piece == second
  expect season.ticks == start + 20 and season.peanuts == 2 and season.site.pieces.can_weave(first)
}

test "an offer that's withdrawn at the last moment costs nothing" {
  var season = calm_with_an_offer()
  season.tick_until_weaving(19)
  season.toggle_offer(1)
  expect season.offer is none and season.crows.all(crow => crow.is_idle())
  for _ in 0..100 { expect season.tick().is_empty() }
  expect season.peanuts == 3 and season.site.pieces.hold(1) == 10
}

test "after three weaves, an offer for any piece is refused" {
  var season = ready_on(1)
  for piece in season.site.pieces.weavable()[..3] {
    season.toggle_offer(piece)
    _ = season.see_offer_out()
    expect season.toggle_offer(piece) fails :nothing_to_weave
  }

  expect season.peanuts == 0 and not season.site.pieces.weavable().is_empty()
  for piece in season.site.pieces.weavable() { expect season.toggle_offer(piece) fails :no_peanut }
  expect season.offer is none
}

test "the offer lapses at once if I pull the peg while the crow is at work" {
  var season = calm_with_an_offer()
  season.tick_until_weaving(each(0, 19))
  expect season.pull_peg(fixtures.peg) == [:unpegged(2, 0), :lapsed(1)]
  expect season.offer is none and season.peanuts == 3 and season.crows.all(crow => crow.is_idle())
}

test "a weave comes before a gust of the same tick, and one tick later is too late" {
  var season = calm_with_an_offer()
  gust = Gust { from: :east, force: 11 }
  is_in_time = each(true, false)
  season.tick_until_weaving(if is_in_time { 19 } else { 18 })
  (season.gales, season.ticks) = ([Gale { day: 1, peak: gust }], 89)
  if is_in_time {
    expect season.tick() == [:woven(:hen, 1, 11), :gusted(gust, 0, 0)] and season.peanuts == 2
  } else {
    expect season.tick() == [:gusted(gust, 1, 0), :lapsed(1)] and season.peanuts == 3
  }
}

test "the offer lapses if its piece stays, but loses all that it leaned on" {
  var season = calm_with(hanging_nest())
  gust = Gust { from: :east, force: 13 }
  season.toggle_offer(0)
  (season.gales, season.ticks) = ([Gale { day: 1, peak: gust }], 89)
  expect season.tick() == [:gusted(gust, 2, 0), :lapsed(0)]
  expect season.site.pieces.is_built_in(0) and season.offer is none and season.peanuts == 3
}
