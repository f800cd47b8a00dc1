const peg = Holder.peg(Cell { column: 3, row: 4 })

fn joint(piece: Size, grip: Grip, holder: Holder) -> Joint { Joint { piece, holder, grip } }

test "two hangers can't hold each other up" {
  ring = [joint(0, :hooked, :piece(1)), joint(1, :hooked, :piece(0))]
  expect find_links(2, ring).all(link => link is none)
  expect hold(find_links(2, ring), ring[..1]) == 0
}

test "a piece hangs by its tightest chain, even if that isn't its shortest" {
  joints = [joint(0, :leaning, :ledge), joint(0, :tied, :piece(1)), joint(1, :hooked, peg)]
  links = find_links(2, joints)
  expect chain_from(links, 0) == joints[1..]
  expect links[0]?.slack == 2
}

test "each further joint adds one to the hold, up to three" {
  joints = List.filled(6, joint(0, :hooked, peg))
  links = find_links(1, joints)
  expect [1, 2, 4, 6].map(count => hold(links, joints[..count])) == [12, 13, 15, 15]
}

test "the end of a long chain is still held, though only just" {
  joints =
    List.filled_by(30, at => joint(at, :leaning, if at == 29 { :ledge } else { :piece(at + 1) }))
  links = find_links(30, joints)
  expect chain_from(links, 0) == joints and hold(links, joints[..1]) == 1
}

type Few = Size where it < 5

// Tries every chain that uses no piece twice.
fn least_slack(joints: [Joint], piece: Size, used: List<Size>) -> Int? {
  if used.has(piece) { return none }
  var slacks = List<Int>()
  for first in joints.filter(each => each.piece == piece) {
    rest: Int? = match first.holder {
      :ledge => 3
      :peg(_) => 0
      :piece(next) => least_slack(joints, next, used + [piece])
    }

    if rest is some(slack) { slacks.push(slack + first.grip.slack) }
  }

  slacks.min()
}

test "the links agree with a search of every chain" (drawn: List<(Few, Grip, Few?, Bool)>) {
  joints = drawn.first_items(14).map(((piece, grip, other, is_peg)) => {
    joint(piece, grip, if other is some(at) { :piece(at) } else if is_peg { peg } else { :ledge })
  })

  for piece, link in find_links(5, joints) { expect link?.slack == least_slack(joints, piece, []) }
}
