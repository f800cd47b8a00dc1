// These tests play whole springs.
import ../fixtures { good_pegs }
import ../nest { peg_supply }

// Hangers for a frame first, and then twigs and string.
const sensible_order = "hhhhththththtshtshtshtstttstttsttttt"

// Leaves a piece every three seconds, until the spring is over.
fn play(seed: Int, pegs: [(Int, Int)], order: Str) -> Season {
  var season = with_pegs(seed, pegs)
  while season.ending is none {
    next = season.ticks / 30
    if season.ticks % 30 == 0 and order.get(next) is some(letter) {
      kind = Kind.all.first_where(each => each.name[0] == letter) else panic("no such kind")
      season.leave_at(kind, 20 + next % 5 * 4)
    }

    _ = season.tick()
  }

  season
}

fn chicks(season: Season) -> Int {
  if season.ending is some(:hatched(count)) { count } else { 0 }
}

test "good pegs raise most of the chicks, and a bare ledge raises none" {
  set_time_limit(120s)
  seeds = [0, 1, 2, 3]
  expect seeds.sum(seed => chicks(play(seed, good_pegs, sensible_order))) >= 10
  expect seeds.sum(seed => chicks(play(seed, [], sensible_order))) == 0
}

test "with no help there are no eggs, and then time stops" {
  var season = play(1, [], "")
  expect season.ending == :no_eggs and season.day() == last_laying_day + 1
  expect season.tick().is_empty() and season.ticks == last_laying_day * ticks_per_day
}

test "a seed repeats a spring" {
  expect play(7, good_pegs, "hhhttts").site.pieces.all
    == play(7, good_pegs, "hhhttts").site.pieces.all
}

// Plays a spring out, and sums up its news and where the crows and the pieces are at every tick.
fn fingerprint(take season: Season) -> Int {
  var sum = 0
  while season.ending is none {
    news = season.tick()
    places = season.site.pieces.all.map(piece => piece.place)
    for byte in "{news} {season.crows} {places}".bytes { sum = (sum * 257 + byte) % 1_000_000_007 }
  }

  sum
}

// These sums come from the game as it was before crows could let go.
test "a spring with no offer plays out just as it did" {
  set_time_limit(120s)
  seed = each(0..6)
  sums = [670171635, 852931706, 329884116, 65626265, 843149737, 267148187]
  expect fingerprint(stocked(seed, is_hard: seed % 2 == 0)) == sums[seed]
}

// Returns the pieces that a chain joins to the wall, working from the spec's words alone.
fn supported(site: Nest) -> Set<Size> {
  var found = Set<Size>()
  for _ in site.pieces.all {
    for joint in site.pieces.joints {
      is_held = match joint.holder {
        :ledge => true
        :peg(cell) => site.pegs.has(cell)
        :piece(other) => found.has(other)
      }

      if is_held { found.add(joint.piece) }
    }
  }

  found
}

fn expect_the_rules(season: Season, left_out: [Kind]) {
  site = season.site
  expect site.pieces.all.map(piece => piece.kind) == left_out
  standing = supported(site)
  for at, piece in site.pieces.all { expect (piece.place is :nest(_)) == standing.has(at) }
  expect season.crows.count(crow => crow.errand is :trying(_, _)) <= 1
  for crow in season.crows {
    is_loaded = crow.errand is :carrying | :trying(_, _)
    expect site.pieces.all.count(piece => piece.place == :beak(crow.bird))
      == if is_loaded { 1 } else { 0 }
  }

  for place in season.clutch.lying {
    expect eggs.bed(site, place).any(piece => standing.has(piece))
  }

  expect season.clutch.lying.size + season.clutch.broken <= 4 and site.pegs.size <= peg_supply
}

// Every joint has to be between two things that really touch.
fn expect_real_joints(site: Nest) {
  bodies = Map.of_pairs(site.surroundings().bodies)
  for joint in site.pieces.joints {
    own = bodies.get(joint.piece) else panic("it isn't in the nest")
    expect match joint.holder {
      :ledge => own.dots.any(dot => [-1, 0, 1].any(x => site.ledge.covers(dot.moved(x, 1).cell())))
      :peg(cell) => own.is_near(shape.middle_of(cell), 2)
      :piece(other) =>
        bodies.get(other) is some(holder) and holder.dots.any(dot => own.is_near(dot, 1))
    }
  }
}

test "the rules hold all spring, with both crows, the wind and a meddling player at work" {
  set_time_limit(120s)
  seed = each(0..6)
  var season = with_pegs(seed, good_pegs), rng = random.new(seed), left_out = List<Kind>()
  while season.ending is none {
    kind = Kind.all[rng.below(3)]
    match rng.below(400) {
      0..=14 => if season.leave(kind) { left_out.push(kind) }
      15..=40 => season.walk(rng.between(-20, 20))
      41..=50 => _ = season.kick()
      51..=70 => _ = season.fix_peg(Cell { column: rng.below(45), row: rng.below(14) }) catch _ {}
      71 => if rng.choice(season.site.pegs) is some(peg) { _ = season.pull_peg(peg) }
      else => {}
    }

    before = copy season.site.pieces.all
    broken = season.clutch.broken
    news = season.tick()
    for each in news {
      if each is :gusted(_, _, eggs) { expect eggs == season.clutch.broken - broken }
    }

    expect_the_rules(season, left_out)
    if not news.any(each => each is :gusted(_, _, _)) {
      for at, piece in before {
        if piece.place is :nest(_) { expect season.site.pieces.all[at] == piece }
      }
    }

    if not news.is_empty() { expect_real_joints(season.site) }
  }

  expect season.day() <= hatching_day and season.falls.is_empty()
}

test "a slanted hanger isn't hooked on one that it doesn't touch" {
  var season = stocked(167)
  while season.ticks < 1176 { _ = season.tick() }
  expect season.site.pieces.is_built_in(6) and season.site.pieces.is_built_in(11)
  expect_real_joints(season.site)
}

// Ticks, and checks that just a finished weave changes a grip or costs a peanut, that it does what
// the preview said, and that a piece is let go only as it should be. Returns the news.
fn Season.tick_with_checks(edit self) -> List<News> {
  before = copy self
  news = @tick()
  (was, now) = (before.site.pieces, @site.pieces)
  fresh = now.joints.filter(joint => joint.grip is :woven and not was.joints.has(joint))
  weaves = news.filter(each => each is :woven(_, _, _))
  expect @peanuts == before.peanuts - weaves.size
  if weaves is [:woven(bird, piece, hold)] {
    (weaver, mate) = (before.crows[Int(bird)], before.crows[1 - Int(bird)])
    expect before.offer == piece and weaver.errand == :weaving(19) and mate.tried().is_empty()
    expect was.body(piece).is_near(weaver.at, 3) and fresh.all(joint => joint.piece == piece)
    expect hold == before.preview(piece).hold
    if news.size == 1 {
      expect before.preview(piece) == Preview { hold: now.hold(piece), forecast: @forecast() }
      expect not fresh.is_empty() and not now.can_weave(piece)
    }
  } else {
    expect fresh.is_empty()
    if before.offer is some(piece) {
      expect (@offer == piece) == now.can_weave(piece)
      expect news.has(:lapsed(piece)) == (@offer is none)
    }
  }

  for each in news {
    if each is :let_go(bird, piece) {
      taker = before.crows[Int(bird)]
      expect before.offer is not none
        and before.hired().is_empty()
        and was.carried_by(bird) == piece
      expect before.crows.all(crow => crow.at.distance(wall.heart) >= taker.at.distance(wall.heart))
      expect taker.tried().all(pose => before.site.hold_at(piece, pose) == 0)
      expect now.all[piece].place is :street(spot) and spot == taker.at.x / 2
    }
  }

  expect @crows.count(crow => crow.is_hired()) <= if @offer is none { 0 } else { 1 }
  expect @crows.count(crow => crow.errand is :trying(_, _) | :weaving(_)) <= 1
  news
}

test "the rules hold all spring, while I offer, move and withdraw peanuts at random" {
  set_time_limit(120s)
  var weavers = Set<Bird>(), lapses = 0, let_go = Set<Bird>()
  for seed in 0..24 {
    var season = stocked(seed, is_hard: seed % 2 == 0), rng = random.new(seed)
    left_out = Kind.all.flat_map(kind => List.filled(kind.supply, kind))
    while season.ending is none {
      // The peanuts soon run out, so each spring's offers start on a different day.
      if season.day() > 3 + seed and rng.below(25) == 0 {
        piece: Size = if rng.below(8) == 0 { season.offer else 0 } else { rng.below(36) }
        _ = season.toggle_offer(piece) catch _ {}
      }

      // An offer seldom lapses by chance, so some are for a piece at risk, as a gale's gust nears.
      // A crow mostly gets there in time, so the last springs wait until the last gust is near.
      is_gust_near = if seed < 16 { season.ticks % 30 == 20 } else { season.ticks % 120 == 80 }
      if season.is_stormy() and is_gust_near and season.forecast() is some(forecast) {
        if rng.choice(forecast.pieces) is some(piece) {
          _ = season.toggle_offer(piece) catch _ {}
        }
      }

      for news in season.tick_with_checks() {
        if news is :woven(bird, _, _) { weavers.add(bird) }
        if news is :lapsed(_) { lapses += 1 }
        if news is :let_go(bird, _) { let_go.add(bird) }
        expect_the_rules(season, left_out)
      }
    }
  }

  expect weavers.size == 2 and lapses > 0 and let_go.size == 2
}
