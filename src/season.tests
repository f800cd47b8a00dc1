import ./fixtures { good_pegs }
import ./nest { peg_supply }

// Hangers for a frame first, and then twigs and string.
const sensible_order = "hhhhththththtshtshtshtstttstttsttttt"

fn with_pegs(seed: Int, pegs: [(Int, Int)]) -> Season {
  var season = Season(seed)
  for (column, row) in pegs { season.fix_peg(Cell { column, row }) }
  season
}

fn Season.leave_at(edit self, kind: Kind, spot: Int) {
  @walk(spot - @street.player)
  _ = @leave(kind)
  @walk(46 - spot)
}

// Leaves a piece every three seconds, until the spring is over.
fn play(seed: Int, pegs: [(Int, Int)], order: Str) -> Season {
  var season = with_pegs(seed, pegs)
  while season.ending is none {
    next = season.ticks / 30
    if season.ticks % 30 == 0 and order.get(next) is some(letter) {
      kind = Kind.all.first_where(each => each.name[0] == letter) else panic("no such kind")
      season.leave_at(kind, 20 + next % 5 * 4)
    }

    _ = season.tick()
  }

  season
}

// Plays on until this tick or the end, with crows that rest, and so add no piece and lay no egg.
pub fn left_alone(take season: Season, until: Int) -> Season {
  for edit crow in season.crows { crow.errand = :resting(until) }
  season.last_egg_day = hatching_day
  while season.ticks < until and season.ending is none { _ = season.tick() }
  season
}

fn chicks(season: Season) -> Int {
  if season.ending is some(:hatched(count)) { count } else { 0 }
}

test "good pegs raise most of the chicks, and a bare ledge raises none" {
  set_time_limit(120s)
  seeds = [0, 1, 2, 3]
  expect seeds.sum(seed => chicks(play(seed, good_pegs, sensible_order))) >= 10
  expect seeds.sum(seed => chicks(play(seed, [], sensible_order))) == 0
}

test "with no help there are no eggs, and then time stops" {
  var season = play(1, [], "")
  expect season.ending == :no_eggs and season.day() == last_laying_day + 1
  expect season.tick().is_empty() and season.ticks == last_laying_day * ticks_per_day
}

test "a seed repeats a spring" {
  expect play(7, good_pegs, "hhhttts").site.pieces.all
    == play(7, good_pegs, "hhhttts").site.pieces.all
}

test "a piece under the awning is never found, until it's kicked out" {
  var season = with_pegs(1, good_pegs)
  season.leave_at(:hanger, 12)
  for _ in 0..400 { _ = season.tick() }
  expect season.site.pieces.all[0].source is none

  season.walk(10 - season.street.player)
  expect not season.kick()
  season.walk(1)
  expect season.kick()
  season.walk(35)
  for _ in 0..400 { _ = season.tick() }
  expect season.site.pieces.all[0].source == 18
}

test "two crows don't both get one piece" {
  var season = with_pegs(each(0..8), good_pegs)
  season.leave_at(:hanger, 64)
  for _ in 0..150 {
    _ = season.tick()
    expect season.crows.count(crow => not crow.is_idle()) <= 1
  }
}

// Returns the pieces that a chain joins to the wall, working from the spec's words alone.
fn supported(site: Nest) -> Set<Size> {
  var found = Set<Size>()
  for _ in site.pieces.all {
    for joint in site.pieces.joints {
      is_held = match joint.holder {
        :ledge => true
        :peg(cell) => site.pegs.has(cell)
        :piece(other) => found.has(other)
      }

      if is_held { found.add(joint.piece) }
    }
  }

  found
}

fn expect_the_rules(season: Season, left_out: [Kind]) {
  site = season.site
  expect site.pieces.all.map(piece => piece.kind) == left_out
  standing = supported(site)
  for at, piece in site.pieces.all { expect (piece.place is :nest(_)) == standing.has(at) }
  expect season.crows.count(crow => crow.errand is :trying(_, _)) <= 1
  for crow in season.crows {
    is_loaded = crow.errand is :carrying | :trying(_, _)
    expect site.pieces.all.count(piece => piece.place == :beak(crow.bird))
      == if is_loaded { 1 } else { 0 }
  }

  for place in season.clutch.lying {
    expect eggs.bed(site, place).any(piece => standing.has(piece))
  }

  expect season.clutch.lying.size + season.clutch.broken <= 4 and site.pegs.size <= peg_supply
}

// Every joint has to be between two things that really touch.
fn expect_real_joints(site: Nest) {
  bodies = Map.of_pairs(site.surroundings().bodies)
  for joint in site.pieces.joints {
    own = bodies.get(joint.piece) else panic("it isn't in the nest")
    expect match joint.holder {
      :ledge => own.dots.any(dot => [-1, 0, 1].any(x => site.ledge.covers(dot.moved(x, 1).cell())))
      :peg(cell) => own.is_near(shape.middle_of(cell), 2)
      :piece(other) =>
        bodies.get(other) is some(holder) and holder.dots.any(dot => own.is_near(dot, 1))
    }
  }
}

test "the rules hold all spring, with both crows, the wind and a meddling player at work" {
  set_time_limit(120s)
  seed = each(0..6)
  var season = with_pegs(seed, good_pegs), rng = random.new(seed), left_out = List<Kind>()
  while season.ending is none {
    kind = Kind.all[rng.below(3)]
    match rng.below(400) {
      0..=14 => if season.leave(kind) { left_out.push(kind) }
      15..=40 => season.walk(rng.between(-20, 20))
      41..=50 => _ = season.kick()
      51..=70 => _ = season.fix_peg(Cell { column: rng.below(45), row: rng.below(14) }) catch _ {}
      71 => if rng.choice(season.site.pegs) is some(peg) { _ = season.pull_peg(peg) }
      else => {}
    }

    before = copy season.site.pieces.all
    news = season.tick()
    expect_the_rules(season, left_out)
    if not news.any(each => each is :gusted(_, _, _)) {
      for at, piece in before {
        if piece.place is :nest(_) { expect season.site.pieces.all[at] == piece }
      }
    }

    if not news.is_empty() { expect_real_joints(season.site) }
  }

  expect season.day() <= hatching_day and season.falls.is_empty()
}
