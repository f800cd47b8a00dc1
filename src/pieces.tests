import ./shape { Dot }

const anywhere = Pose { from: Dot { x: 0, y: 0 }, to: Dot { x: 0, y: 10 } }
const peg = Holder.peg(Cell { column: 3, row: 4 })

// Leaves a hanger, and has a crow hook it on each of `holders`, and each of `held` on it.
fn Pieces.hang(edit self, holders: [Holder], held: [Size]) {
  piece = @all.size
  _ = @leave(:hanger, 5)
  @pick_up(piece, :hen)
  under = holders.map(holder => Joint { piece, holder, grip: :hooked })
  over = held.map(other => Joint { piece: other, holder: :piece(piece), grip: :hooked })
  @build_in(piece, anywhere, under, over)
}

fn Pieces.lose(edit self, gone: Holder) -> List<Bool> {
  @tear_out([gone], List.filled(@all.size, 7))
  @all.map(piece => piece.place is :nest(_))
}

test "the bag runs out" (kind: Kind) {
  var pieces = Pieces.new()
  for _ in 0..kind.supply { expect pieces.leave(kind, 0) }
  expect not pieces.leave(kind, 0) and pieces.all.size == kind.supply
}

test "a piece remembers where it was first stolen" {
  var pieces = Pieces.new()
  _ = pieces.leave(:hanger, 60)
  pieces.pick_up(0, :cock)
  expect pieces.carried_by(:cock) == 0 and pieces.carried_by(:hen) is none
  pieces.drop(0, 20)
  pieces.pick_up(0, :hen)
  expect pieces.all == [Piece { kind: :hanger, place: :beak(:hen), source: 60 }]
}

test "everything that hung from a peg falls with it, however well it's tangled together" {
  var pieces = Pieces.new()
  pieces.hang([peg], [])
  pieces.hang([:piece(0)], [0])
  pieces.hang([:piece(0), :piece(1)], [0, 1])
  expect pieces.lose(peg) == [false, false, false]
  expect pieces.all.all(piece => piece.place == :street(7)) and pieces.joints.is_empty()
}

test "a piece stays until its last chain goes, even one that was added after it" {
  var pieces = Pieces.new()
  pieces.hang([peg], [])
  pieces.hang([:piece(0)], [])
  pieces.hang([:ledge], [1])
  expect pieces.lose(:piece(0)) == [false, true, true]
  expect pieces.lose(:piece(2)) == [false, false, false]
}

// A hanger on the peg, and a twig that leans on it.
fn leaning_twig() -> Pieces {
  var pieces = Pieces.new()
  pieces.hang([peg], [])
  _ = pieces.leave(:twig, 5)
  pieces.pick_up(1, :hen)
  pieces.build_in(1, anywhere, [Joint { piece: 1, holder: :piece(0), grip: :leaning }], [])
  pieces
}

test "a twig that leans on a hanger has a hold of 9, and 11 once it's woven" {
  var pieces = leaning_twig()
  expect pieces.hold(1) == 9
  pieces.weave(1)
  expect pieces.hold(1) == 11
}

test "a joint that's made after the weave is ordinary, and can be woven in its turn" {
  var pieces = leaning_twig()
  pieces.weave(1)
  _ = pieces.leave(:twig, 5)
  pieces.pick_up(2, :hen)
  later = Joint { piece: 1, holder: :piece(2), grip: :resting }
  pieces.build_in(2, anywhere, [Joint { piece: 2, holder: :ledge, grip: :resting }], [later])
  expect pieces.joints.has(later) and pieces.can_weave(1)
}
