import random
import ./fixtures { build, good_pegs }
import ./shape { Kind, Pose }

// The ledge runs from dot 24 to dot 41, and the peg is at dot (70, 21).
const peg = Cell { column: 35, row: 5 }

fn body(kind: Kind, x: Int, y: Int, to_x: Int, to_y: Int) -> Body {
  Body(kind, Pose { from: Dot { x, y }, to: Dot { x: to_x, y: to_y } })
}

fn around(bodies: [Body]) -> Surroundings {
  Surroundings {
    ledge: Ledge { first: 12, last: 20 },
    pegs: [peg],
    bodies: List.filled_by(bodies.size, at => (at, bodies[at])),
  }
}

fn grips(bodies: [Body], added: Body) -> List<(Grip, Holder)> {
  around(bodies).joints_under(9, added).map(joint => (joint.grip, joint.holder))
}

test "a twig rests on the ledge, unless it overhangs too far or is above it" {
  expect grips([], body(:twig, 30, 39, 46, 39)) == [(:resting, :ledge)]
  expect grips([], body(:twig, 40, 39, 56, 39)).is_empty()
  expect grips([], body(:twig, 30, 38, 46, 38)).is_empty()
}

test "a twig that would tip can lean on two things" {
  post = body(:twig, 56, 40, 56, 54)
  expect grips([post], body(:twig, 40, 39, 56, 39)) == [(:leaning, :ledge), (:leaning, :piece(0))]
}

test "a hanger hooks on a peg or another hanger, but not upside down" {
  upper = body(:hanger, 70, 21, 70, 31)
  expect grips([], upper) == [(:hooked, :peg(peg))]
  expect grips([upper], body(:hanger, 66, 31, 66, 41)) == [(:hooked, :piece(0))]
  expect grips([], body(:hanger, 70, 21, 70, 11)).all(((grip, _)) => grip is not :hooked)
}

test "string ties to a peg and lashes what it crosses, but slides off the ledge" {
  twig = body(:twig, 62, 28, 78, 28)
  string = body(:string, 70, 21, 70, 34)
  expect grips([twig], string) == [(:tied, :peg(peg))]
  expect around([twig]).joints_over(9, string)
    == [Joint { piece: 0, holder: :piece(9), grip: :tied }]
  expect grips([], body(:string, 26, 39, 38, 39)).is_empty()
}

test "a piece that's pushed in under another holds that one up" {
  joints = around([body(:twig, 50, 39, 66, 39)]).joints_over(9, body(:twig, 58, 40, 58, 54))
  expect joints == [Joint { piece: 0, holder: :piece(9), grip: :resting }]
}

test "there's no room in the cup, the ledge, the sky or another piece" {
  twig = body(:twig, 30, 36, 46, 36)
  expect around([]).has_room_for(twig)
  expect around([twig]).has_room_for(body(:twig, 30, 39, 46, 35))
  expect not around([twig]).has_room_for(twig)
  expect not around([]).has_room_for(body(:twig, 30, 28, 46, 28))
  expect not around([]).has_room_for(body(:twig, 30, 36, 36, 48))
  expect not around([]).has_room_for(body(:twig, 80, 36, 96, 36))
}

// Returns the dots of one holder in this nest.
fn Surroundings.dots_of(self, holder: Holder) -> List<Dot> {
  match holder {
    :ledge => List.filled_by(90, x => Dot { x, y: 40 }).filter(dot => @ledge.covers(dot.cell()))
    :peg(cell) => List.filled_by(4, at => middle_of(cell).moved(at % 2, at / 2))
    :piece(piece) => (Map.of_pairs(@bodies).get(piece) else panic("it isn't in the nest")).dots
  }
}

test "a position holds just if the piece is hooked, tied or balanced there" {
  set_time_limit(120s)
  seed = each(0..4)
  nest = build(seed, good_pegs.first_items(seed)).surroundings()
  anchors = nest.pegs.flat_map(cell => nest.dots_of(:peg(cell)))
    + nest.bodies.flat_map(((_, each)) => each.dots)
  solid = Set.of(anchors + nest.dots_of(:ledge))

  var rng = random.new(seed), seen = Set<(Bool, Bool)>()
  for _ in 0..400 {
    (x, y, kind) = (rng.between(15, 75), rng.between(10, 50), Kind.all[rng.below(3)])
    added = body(kind, x, y, x + rng.between(-12, 12), y + rng.between(-12, 12))
    ends: List<Dot> = match kind {
      :hanger if added.pose.to.y >= y => [added.pose.from]
      :string => [added.pose.from, added.pose.to]
      else => []
    }

    is_fastened =
      ends.any(end => anchors.any(dot => dot.distance(end) <= 1 and added.is_near(dot, 1)))

    // How far each dot that has something under it is to the right of the balance point.
    arms = added.dots
      .filter(dot => [-1, 0, 1].any(right => solid.has(dot.moved(right, 1))))
      .map(dot => dot.x - added.balance_point())
    is_steady = kind is not :string and arms.any(arm => arm <= 2) and arms.any(arm => arm >= -2)

    joints = nest.joints_under(99, added)
    expect (joints.size > 0) == (is_fastened or is_steady)
    for joint in joints {
      expect nest.dots_of(joint.holder).any(dot => added.is_near(dot, 1))
    }

    seen.add((is_fastened, is_steady))
  }

  expect seen.size == 4
}
