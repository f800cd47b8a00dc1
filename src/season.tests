import ./fixtures { build, good_pegs, hanging_nest, twig_on_a_hanger }
import ./nest { peg_supply }

// Hangers for a frame first, and then twigs and string.
const sensible_order = "hhhhththththtshtshtshtstttstttsttttt"

pub fn with_pegs(seed: Int, pegs: [(Int, Int)] = good_pegs, is_hard: Bool = false) -> Season {
  var season = Season(seed, is_hard)
  for (column, row) in pegs { season.fix_peg(Cell { column, row }) }
  season
}

const one_pile: List<(Kind, Int)> = [(:hanger, 30), (:twig, 30), (:string, 30)]

// A new spring in which I've fixed these pegs, left all that I have of each kind in `piles` at its
// spot, and then walked off to `watch_from`.
pub fn stocked(
  seed: Int,
  pegs: [(Int, Int)] = good_pegs,
  is_hard: Bool = false,
  piles: [(Kind, Int)] = one_pile,
  watch_from: Int = 46,
) -> Season {
  var season = with_pegs(seed, pegs, is_hard)
  for (kind, spot) in piles {
    season.walk(spot - season.street.player)
    while season.leave(kind) {}
  }

  season.walk(watch_from - season.street.player)
  season
}

fn Season.leave_at(edit self, kind: Kind, spot: Int) {
  @walk(spot - @street.player)
  _ = @leave(kind)
  @walk(46 - spot)
}

// Leaves a piece every three seconds, until the spring is over.
fn play(seed: Int, pegs: [(Int, Int)], order: Str) -> Season {
  var season = with_pegs(seed, pegs)
  while season.ending is none {
    next = season.ticks / 30
    if season.ticks % 30 == 0 and order.get(next) is some(letter) {
      kind = Kind.all.first_where(each => each.name[0] == letter) else panic("no such kind")
      season.leave_at(kind, 20 + next % 5 * 4)
    }

    _ = season.tick()
  }

  season
}

// Plays on until this tick or the end, with crows that rest, and so add no piece and lay no egg.
pub fn left_alone(take season: Season, until: Int) -> Season {
  for edit crow in season.crows { crow.errand = :resting(until) }
  season.last_egg_day = hatching_day
  while season.ticks < until and season.ending is none { _ = season.tick() }
  season
}

// The same, but it goes on past the end of the spring.
pub fn kept_going(take season: Season, until: Int) -> Season {
  while season.ticks < until {
    season.ending = none
    season = left_alone(season, until)
  }

  season
}

// Plays on until this tick or the end, with crows that add no piece, though the hen may lay.
pub fn left_to_lay(take season: Season, until: Int) -> Season {
  for edit crow in season.crows {
    if crow.errand is not :sitting(_) { crow.errand = :resting(0) }
  }

  for piece in 0..season.site.pieces.all.size { season.shunned_until[piece] = until + 1 }
  while season.ticks < until and season.ending is none { _ = season.tick() }
  season
}

// A spring with this nest, and a gale on its first day that nothing can stand.
pub fn before_a_hurricane(take site: Nest) -> Season {
  Season { ..Season(0), site, gales: [Gale { day: 1, peak: Gust { from: :west, force: 30 } }] }
}

// A spring with this nest, and no wind.
pub fn calm_with(take site: Nest) -> Season { Season { ..Season(0), site, gales: [] } }

// A spring with the player and the cat where this has them.
pub fn with_street(take season: Season, street: Street) -> Season { Season { ..season, street } }

// A spring with this nest in place of its own.
pub fn with_site(take season: Season, take site: Nest) -> Season { Season { ..season, site } }

// A spring with its crows where these are.
pub fn with_crows(take season: Season, take crows: List<Crow>) -> Season {
  Season { ..season, crows }
}

// Tears a piece out of the nest, as a gust would.
pub fn without(take season: Season, piece: Size) -> Season {
  season.site.tear_out([:piece(piece)], 0)
  _ = season.clutch.settle(season.site)
  _ = season.let_offer_lapse()
  season
}

// Weaves a piece at once, with no crow and no peanut.
pub fn with_woven(take season: Season, piece: Size) -> Season {
  season.site.weave(piece)
  season
}

fn chicks(season: Season) -> Int {
  if season.ending is some(:hatched(count)) { count } else { 0 }
}

test "good pegs raise most of the chicks, and a bare ledge raises none" {
  set_time_limit(120s)
  seeds = [0, 1, 2, 3]
  expect seeds.sum(seed => chicks(play(seed, good_pegs, sensible_order))) >= 10
  expect seeds.sum(seed => chicks(play(seed, [], sensible_order))) == 0
}

test "a seed repeats a spring" {
  expect play(7, good_pegs, "hhhttts").site.pieces.all
    == play(7, good_pegs, "hhhttts").site.pieces.all
}

// A spring with no wind, whose cup is finished as this day begins.
fn ready_on(day: Int) -> Season {
  Season { ..calm_with(build(0, good_pegs)), ticks: (day - 1) * 120 }
}

// Returns the pieces that a chain joins to the wall, working from the spec's words alone.
fn supported(site: Nest) -> Set<Size> {
  var found = Set<Size>()
  for _ in site.pieces.all {
    for joint in site.pieces.joints {
      is_held = match joint.holder {
        :ledge => true
        :peg(cell) => site.pegs.has(cell)
        :piece(other) => found.has(other)
      }

      if is_held { found.add(joint.piece) }
    }
  }

  found
}

fn expect_the_rules(season: Season, left_out: [Kind]) {
  site = season.site
  expect site.pieces.all.map(piece => piece.kind) == left_out
  standing = supported(site)
  for at, piece in site.pieces.all { expect (piece.place is :nest(_)) == standing.has(at) }
  expect season.crows.count(crow => crow.errand is :trying(_, _)) <= 1
  for crow in season.crows {
    is_loaded = crow.errand is :carrying | :trying(_, _)
    expect site.pieces.all.count(piece => piece.place == :beak(crow.bird))
      == if is_loaded { 1 } else { 0 }
  }

  for place in season.clutch.lying {
    expect eggs.bed(site, place).any(piece => standing.has(piece))
  }

  expect season.clutch.lying.size + season.clutch.broken <= 4 and site.pegs.size <= peg_supply
}

// Every joint has to be between two things that really touch.
fn expect_real_joints(site: Nest) {
  bodies = Map.of_pairs(site.surroundings().bodies)
  for joint in site.pieces.joints {
    own = bodies.get(joint.piece) else panic("it isn't in the nest")
    expect match joint.holder {
      :ledge => own.dots.any(dot => [-1, 0, 1].any(x => site.ledge.covers(dot.moved(x, 1).cell())))
      :peg(cell) => own.is_near(shape.middle_of(cell), 2)
      :piece(other) =>
        bodies.get(other) is some(holder) and holder.dots.any(dot => own.is_near(dot, 1))
    }
  }
}

test "the rules hold all spring, with both crows, the wind and a meddling player at work" {
  set_time_limit(120s)
  seed = each(0..6)
  var season = with_pegs(seed, good_pegs), rng = random.new(seed), left_out = List<Kind>()
  while season.ending is none {
    kind = Kind.all[rng.below(3)]
    match rng.below(400) {
      0..=14 => if season.leave(kind) { left_out.push(kind) }
      15..=40 => season.walk(rng.between(-20, 20))
      41..=50 => _ = season.kick()
      51..=70 => _ = season.fix_peg(Cell { column: rng.below(45), row: rng.below(14) }) catch _ {}
      71 => if rng.choice(season.site.pegs) is some(peg) { _ = season.pull_peg(peg) }
      else => {}
    }

    before = copy season.site.pieces.all
    broken = season.clutch.broken
    news = season.tick()
    for each in news {
      if each is :gusted(_, _, eggs) { expect eggs == season.clutch.broken - broken }
    }

    expect_the_rules(season, left_out)
    if not news.any(each => each is :gusted(_, _, _)) {
      for at, piece in before {
        if piece.place is :nest(_) { expect season.site.pieces.all[at] == piece }
      }
    }

    if not news.is_empty() { expect_real_joints(season.site) }
  }

  expect season.day() <= hatching_day and season.falls.is_empty()
}

test "a slanted hanger isn't hooked on one that it doesn't touch" {
  var season = stocked(167)
  while season.ticks < 1176 { _ = season.tick() }
  expect season.site.pieces.is_built_in(6) and season.site.pieces.is_built_in(11)
  expect_real_joints(season.site)
}

// A calm spring in which a peanut is offered for a twig that rests on a hanger.
fn calm_with_an_offer() -> Season {
  var season = calm_with(twig_on_a_hanger())
  season.toggle_offer(1)
  season
}

// Ticks until the offer has ended, and returns the news of that last tick.
fn Season.see_offer_out(edit self) -> List<News> {
  for _ in 0..240 {
    news = @tick()
    if @offer is none { return news }
  }

  panic("the offer still stands")
}

fn Season.tick_until_weaving(edit self, worked: Int) {
  while not @crows.any(crow => crow.errand == :weaving(worked)) { _ = @tick() }
}

test "a crow works at the piece for 2 seconds, and only then is it woven and the peanut eaten" {
  var season = calm_with_an_offer(), worked = 0, news = List<News>()
  while news.is_empty() {
    expect season.peanuts == 3 and season.site.pieces.hold(1) == 10
    if season.crows[0].errand is :weaving(_) {
      expect season.site.pieces.body(1).is_near(season.crows[0].at, 3)
      worked += 1
    }

    news = season.tick()
  }

  expect news == [:woven(:hen, 1, 11)] and worked == 20
  expect season.peanuts == 2 and season.site.pieces.hold(1) == 11 and season.offer is none
  expect season.crows.all(crow => crow.is_idle())
}

// Puts a crow this far east of the middle of the cup, with a new piece in its beak.
fn Season.fly_in(edit self, bird: Bird, kind: Kind, east: Int) -> Size {
  piece = @site.pieces.all.size
  _ = @site.leave(kind, 5)
  @site.pick_up(piece, bird)
  @crows[Int(bird)] = Crow { bird, at: wall.heart.moved(east, 0), errand: :carrying }
  piece
}

// A spring in which the hen has a twig, this far east of the middle of the cup.
pub fn with_hen_flying_in(take season: Season, east: Int) -> Season {
  _ = season.fly_in(:hen, :twig, east)
  season
}

fn Season.hired(self) -> List<Bird> {
  @crows.filter(crow => crow.is_hired()).map(crow => crow.bird)
}

test "the crow with the shorter flight to the cup takes the job in the first tick, the hen in a tie" {
  (right, down, taker): (Int, Int, Bird) =
    each((19, 0, :cock), (-19, 19, :cock), (20, 0, :hen), (0, 20, :hen), (-21, 0, :hen))
  errand: crow.Errand = each(:resting(30), :searching(wall.heart), :fetching(2))
  var season = calm_with_an_offer()
  _ = season.site.leave(:twig, 30)
  season.crows = [
    Crow { bird: :hen, at: wall.heart.moved(20, 0), errand },
    Crow { bird: :cock, at: wall.heart.moved(right, down), errand },
  ]
  expect season.tick().is_empty() and season.hired() == [taker]
}

test "the nearer crow lets go of its piece, which lands below its beak, and its mate keeps its own" {
  (near, far) = each((Bird.hen, Bird.cock), (Bird.cock, Bird.hen))
  (east, column) = each((-30, 7), (1, 22), (41, 42))
  var season = calm_with_an_offer()
  (piece, other) = (season.fly_in(near, each(Kind.all), east), season.fly_in(far, :twig, 90))
  expect season.tick() == [:let_go(near, piece)] and season.hired() == [near]
  expect season.site.pieces.all[piece].place == :street(column) and season.peanuts == 3
  expect season.site.pieces.all[other].place == :beak(far)
}

test "of two crows in one place the hen lets go, and neither does if the offer is refused" {
  var season = calm_with(twig_on_a_hanger())
  (hers, his) = (season.fly_in(:hen, :twig, 30), season.fly_in(:cock, :twig, 30))
  if each(true, false) {
    season.toggle_offer(1)
    expect season.tick() == [:let_go(:hen, hers)] and season.hired() == [:hen]
  } else {
    season.peanuts = 0
    expect season.toggle_offer(1) fails :no_peanut
    expect season.tick().is_empty() and season.site.pieces.carried_by(:hen) == hers
  }

  expect season.site.pieces.carried_by(:cock) == his
}

test "either crow may fetch a piece that was let go as soon as it lands, even if the offer has ended" {
  var season = calm_with_an_offer()
  piece = season.fly_in(each(Bird.all), :twig, 10)
  _ = season.tick()
  season.toggle_offer(1)
  for _ in 0..12 {
    expect season.litter().is_empty()
    season = left_alone(season, season.ticks + 1)
  }

  expect Bird.all.all(bird => season.findable_by(bird) == [(piece, 27)]) and season.peanuts == 3
  for _ in 0..200 {
    if season.site.pieces.all[piece].place is :street(_) { _ = season.tick() }
  }

  expect season.site.pieces.all[piece].place is :beak(_)
}

test "a crow that's trying its piece comes at once, but keeps the best so far if any of those holds" {
  (in_the_air, on_the_ledge) = (fixtures.pose(2, 2, 12, 2), fixtures.pose(26, 39, 40, 39))
  on_the_hanger = fixtures.pose(59, 31, 54, 40)
  bird = each(Bird.all)
  var season = calm_with(hanging_nest())
  season.toggle_offer(2)
  piece = season.fly_in(bird, :twig, 4)
  poses = [in_the_air, on_the_ledge, in_the_air, on_the_hanger, in_the_air]
  holds = poses.map(pose => season.site.hold_at(piece, pose))
  expect holds[0] == 0 and 0 < holds[1] < holds[3]

  (ticks, place): (Int, pieces.Place) = each(
    (4, :street(24)),
    (5, :nest(on_the_ledge)),
    (14, :nest(on_the_ledge)),
    (24, :nest(on_the_hanger)),
  )
  season.crows[Int(bird)].errand = :trying(poses, ticks)
  news: News = if place is :nest(_) { :kept(bird, piece) } else { :let_go(bird, piece) }
  expect season.tick() == [news] and season.hired() == [bird]
  expect season.site.pieces.all[piece].place == place
}

test "while the hen is laying, her mate takes the job however far off he is, if his beak is empty" {
  var season = calm_with_an_offer()
  season.crows[0] = Crow { bird: :hen, at: wall.heart, errand: :sitting(12) }
  expect season.tick().is_empty() and season.hired() == [:cock]
}

test "while the hen is laying her mate keeps his piece, and once she's done the nearer crow comes" {
  var season = calm_with_an_offer()
  season.crows[0] = Crow { bird: :hen, at: wall.heart.moved(60, 0), errand: :sitting(12) }
  piece = season.fly_in(:cock, :twig, 10)
  while season.crows[0].is_laying() { expect season.tick().is_empty() and season.hired() == [] }
  expect season.tick().is_empty() and season.hired() == [:hen]
  expect season.site.pieces.carried_by(:cock) == piece
}

test "the crow that has the job waits for as long as its mate is at work" {
  (first, second) = each((Bird.hen, Bird.cock), (Bird.cock, Bird.hen))
  var season = calm_with_an_offer()
  season.crows[Int(first)].at = wall.heart
  _ = season.fly_in(second, :string, 10)
  season.crows[Int(second)].errand = :trying(List.filled(20, fixtures.pose(2, 2, 12, 2)), 0)
  for _ in 0..100 {
    _ = season.tick()
    expect season.hired() == [first] and season.crows.all(crow => crow.errand is not :weaving(_))
  }

  expect season.see_offer_out() == [:woven(first, 1, 11)]
}

test "a crow keeps the job if I move the offer, though its mate is nearer by then" {
  var season = ready_on(1)
  season.toggle_offer(season.site.pieces.weavable()[0])
  _ = season.tick()
  season.crows[1].at = wall.heart
  season.toggle_offer(season.site.pieces.weavable()[1])
  expect season.see_offer_out() is [:woven(:hen, _, _)]
}

test "a weaver makes way for the hen to lay, and then finishes" {
  var season = ready_on(6), worked = 0
  season.toggle_offer(season.site.pieces.weavable()[0])
  season.crows[1] = Crow { bird: :cock, at: wall.heart, errand: :weaving(0) }
  season.crows[0].at = wall.heart.moved(20, 0)
  while season.offer is not none {
    before = copy season.crows[1].errand
    if season.tick().has(:laid) { expect 0 < worked < 20 and before == :hired(worked) }
    if before is :weaving(_) and season.crows[1].errand is not :hired(_) { worked += 1 }
  }

  expect worked == 20 and season.peanuts == 2 and season.clutch.lying.size == 1
}

test "moving the offer restarts the work, and only the new piece is woven" {
  var season = ready_on(1)
  (first, second) = (season.site.pieces.weavable()[0], season.site.pieces.weavable()[1])
  season.toggle_offer(first)
  season.tick_until_weaving(19)
  season.toggle_offer(second)
  season.tick_until_weaving(0)
  start = season.ticks
  expect season.see_offer_out() is [:woven(:hen, piece, _)] and piece == second
  expect season.ticks == start + 20 and season.peanuts == 2 and season.site.pieces.can_weave(first)
}

test "an offer that's withdrawn at the last moment costs nothing" {
  var season = calm_with_an_offer()
  season.tick_until_weaving(19)
  season.toggle_offer(1)
  expect season.offer is none and season.crows.all(crow => crow.is_idle())
  for _ in 0..100 { expect season.tick().is_empty() }
  expect season.peanuts == 3 and season.site.pieces.hold(1) == 10
}

test "after three weaves, an offer for any piece is refused" {
  var season = ready_on(1)
  for piece in season.site.pieces.weavable()[..3] {
    season.toggle_offer(piece)
    _ = season.see_offer_out()
    expect season.toggle_offer(piece) fails :nothing_to_weave
  }

  expect season.peanuts == 0 and not season.site.pieces.weavable().is_empty()
  for piece in season.site.pieces.weavable() { expect season.toggle_offer(piece) fails :no_peanut }
  expect season.offer is none
}

test "the offer lapses at once if I pull the peg while the crow is at work" {
  var season = calm_with_an_offer()
  season.tick_until_weaving(each(0, 19))
  expect season.pull_peg(fixtures.peg) == [:unpegged(2, 0), :lapsed(1)]
  expect season.offer is none and season.peanuts == 3 and season.crows.all(crow => crow.is_idle())
}

test "a weave comes before a gust of the same tick, and one tick later is too late" {
  var season = calm_with_an_offer()
  gust = Gust { from: :east, force: 11 }
  is_in_time = each(true, false)
  season.tick_until_weaving(if is_in_time { 19 } else { 18 })
  (season.gales, season.ticks) = ([Gale { day: 1, peak: gust }], 89)
  if is_in_time {
    expect season.tick() == [:woven(:hen, 1, 11), :gusted(gust, 0, 0)] and season.peanuts == 2
  } else {
    expect season.tick() == [:gusted(gust, 1, 0), :lapsed(1)] and season.peanuts == 3
  }
}

test "the offer lapses if its piece stays, but loses all that it leaned on" {
  var season = calm_with(hanging_nest())
  gust = Gust { from: :east, force: 13 }
  season.toggle_offer(0)
  (season.gales, season.ticks) = ([Gale { day: 1, peak: gust }], 89)
  expect season.tick() == [:gusted(gust, 2, 0), :lapsed(0)]
  expect season.site.pieces.is_built_in(0) and season.offer is none and season.peanuts == 3
}

// Ticks, and checks that just a finished weave changes a grip or costs a peanut, that it does what
// the preview said, and that a piece is let go only as it should be. Returns the news.
fn Season.tick_with_checks(edit self) -> List<News> {
  before = copy self
  news = @tick()
  (was, now) = (before.site.pieces, @site.pieces)
  fresh = now.joints.filter(joint => joint.grip is :woven and not was.joints.has(joint))
  weaves = news.filter(each => each is :woven(_, _, _))
  expect @peanuts == before.peanuts - weaves.size
  if weaves is [:woven(bird, piece, hold)] {
    (weaver, mate) = (before.crows[Int(bird)], before.crows[1 - Int(bird)])
    expect before.offer == piece and weaver.errand == :weaving(19) and mate.tried().is_empty()
    expect was.body(piece).is_near(weaver.at, 3) and fresh.all(joint => joint.piece == piece)
    expect hold == before.preview(piece).hold
    if news.size == 1 {
      expect before.preview(piece) == Preview { hold: now.hold(piece), forecast: @forecast() }
      expect not fresh.is_empty() and not now.can_weave(piece)
    }
  } else {
    expect fresh.is_empty()
    if before.offer is some(piece) {
      expect (@offer == piece) == now.can_weave(piece)
      expect news.has(:lapsed(piece)) == (@offer is none)
    }
  }

  for each in news {
    if each is :let_go(bird, piece) {
      taker = before.crows[Int(bird)]
      expect before.offer is not none
        and before.hired().is_empty()
        and was.carried_by(bird) == piece
      expect before.crows.all(crow => crow.at.distance(wall.heart) >= taker.at.distance(wall.heart))
      expect taker.tried().all(pose => before.site.hold_at(piece, pose) == 0)
      expect now.all[piece].place is :street(spot) and spot == taker.at.x / 2
    }
  }

  expect @crows.count(crow => crow.is_hired()) <= if @offer is none { 0 } else { 1 }
  expect @crows.count(crow => crow.errand is :trying(_, _) | :weaving(_)) <= 1
  news
}

test "the rules hold all spring, while I offer, move and withdraw peanuts at random" {
  set_time_limit(120s)
  var weavers = Set<Bird>(), lapses = 0, let_go = Set<Bird>()
  for seed in 0..24 {
    var season = stocked(seed, is_hard: seed % 2 == 0), rng = random.new(seed)
    left_out = Kind.all.flat_map(kind => List.filled(kind.supply, kind))
    while season.ending is none {
      // The peanuts soon run out, so each spring's offers start on a different day.
      if season.day() > 3 + seed and rng.below(25) == 0 {
        piece: Size = if rng.below(8) == 0 { season.offer else 0 } else { rng.below(36) }
        _ = season.toggle_offer(piece) catch _ {}
      }

      // An offer seldom lapses by chance, so some are for a piece at risk, as a gale's gust nears.
      // A crow mostly gets there in time, so the last springs wait until the last gust is near.
      is_gust_near = if seed < 16 { season.ticks % 30 == 20 } else { season.ticks % 120 == 80 }
      if season.is_stormy() and is_gust_near and season.forecast() is some(forecast) {
        if rng.choice(forecast.pieces) is some(piece) {
          _ = season.toggle_offer(piece) catch _ {}
        }
      }

      for news in season.tick_with_checks() {
        if news is :woven(bird, _, _) { weavers.add(bird) }
        if news is :lapsed(_) { lapses += 1 }
        if news is :let_go(bird, _) { let_go.add(bird) }
        expect_the_rules(season, left_out)
      }
    }
  }

  expect weavers.size == 2 and lapses > 0 and let_go.size == 2
}

// Plays a spring out, and sums up its news and where the crows and the pieces are at every tick.
fn fingerprint(take season: Season) -> Int {
  var sum = 0
  while season.ending is none {
    news = season.tick()
    places = season.site.pieces.all.map(piece => piece.place)
    for byte in "{news} {season.crows} {places}".bytes { sum = (sum * 257 + byte) % 1_000_000_007 }
  }

  sum
}

// These sums come from the game as it was before crows could let go.
test "a spring with no offer plays out just as it did" {
  set_time_limit(120s)
  seed = each(0..6)
  sums = [670171635, 852931706, 329884116, 65626265, 843149737, 267148187]
  expect fingerprint(stocked(seed, is_hard: seed % 2 == 0)) == sums[seed]
}
