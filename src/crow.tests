import ./fixtures { bare_nest, peg }
import ./shape { Kind }

// Runs a crow until it has finished with a piece that's left at this spot, and returns the
// positions that it was seen to try.
fn one_trip(edit site: Nest, kind: Kind, spot: Spot, seed: Int) -> List<Pose> {
  var crow = Crow(each(Bird.all)), rng = random.new(seed), tried = List<Pose>()
  _ = site.leave(kind, spot)
  for _ in 0..300 {
    findable: List<(Size, Spot)> = if site.pieces.all[0].place is :street(_) {
      [(0, spot)]
    } else {
      []
    }

    if crow.act(edit site, findable, false, edit rng) is not none { return tried }
    tried = crow.tried()
    expect (site.pieces.carried_by(crow.bird) == 0) == (crow.errand is :carrying | :trying(_, _))
  }

  panic("the crow never finished")
}

test "a crow finds a piece anywhere in the street, and keeps the best position it was seen to try" {
  spot = each(0..street_length)
  var site = bare_nest()
  site.fix_peg(peg)
  var before = copy site
  _ = before.leave(:hanger, spot)

  tried = one_trip(edit site, :hanger, spot, spot)
  expect tried.size == instinct.tries_per_piece
  expect site.pieces.hold(0) == tried.map(pose => before.hold_at(0, pose)).max()
  expect site.pieces.all[0].place is not :beak(_) and site.pieces.all[0].source == spot
}

test "string is dropped when there's nothing to tie it to" {
  var site = bare_nest()
  _ = one_trip(edit site, :string, 30, each(0..5))
  expect site.pieces.all[0].place is :street(_)
}

test "a crow turns away from a piece that it can no longer have" {
  var site = bare_nest(), rng = random.new(1)
  _ = site.leave(:twig, 30)
  var crow = Crow { bird: :hen, at: on_the_ground(31), errand: :fetching(0) }
  _ = crow.act(edit site, [], false, edit rng)
  expect crow.errand is :searching(_) and site.pieces.all[0].place == :street(30)
}

test "a crow prefers a near piece, but may take a far one" {
  crow = Crow { bird: :hen, at: on_the_ground(30).moved(0, -10), errand: :resting(0) }
  var rng = random.new(each(0..4)), near = 0
  for _ in 0..200 {
    if crow.notice([(0, 45), (1, 30)], edit rng) == 1 { near += 1 }
  }

  expect 150 < near < 200
}
