// The eggs, what they lie on, and which hanger they depend on.
part proofs/eggs

import ./nest { Nest }
import ./pieces { Pieces }
import ./shape { Body, middle_of }
import ./structure { uncut }
import ./support {
  Cell, Chain, Joint, Link, goes_through, hangs_within, has_route, is_chain, is_route, slack_of,
  is_complete, is_grounded, is_linked, linked_slack,
}
import ./wall

// Each egg has its own place on the floor of the cup. They're filled from the middle outward.
pub const places = [
  Cell { column: 21, row: 7 },
  Cell { column: 23, row: 7 },
  Cell { column: 19, row: 7 },
  Cell { column: 25, row: 7 },
]

// How many of the cup's marks have to be built before the hen will lay.
pub const marks_to_lay = 8

pub type Clutch { pub readonly lying: List<Cell> = [], pub readonly broken: Size = 0 }

pub fn Clutch.new() -> Clutch { Clutch {} }

// Returns the pieces that an egg in this place lies on.
pub fn bed(site: Nest, place: Cell) -> List<Size> {
  claim result == site.pieces.structure().bed(place)
  claim (result.size > 0) == site.pieces.structure().bears(place)

  // An egg is never held up by something that's level with it, or above it.
  claim if result.size > 0 and places.has(place) {
    any (_, body) in site.pieces.structure().bodies {
      any dot in body.dots {
        dot.y / 4 == place.row + 1 and -2 <= dot.x - 2 * place.column <= 2
      }
    }
  }

  site.surroundings().bodies.filter_map(((piece, body)) => {
    if is_close_under(body, place) { piece } else { none }
  })
}

fn is_close_under(body: Body, place: Cell) -> Bool {
  middle = middle_of(place).x
  body.dots.any(dot => dot.y <= wall.cup_floor + 4 and (dot.x - middle).abs() <= 2)
}

spec fn has_twig_under(site: Nest, place: Cell) -> Bool {
  any piece in site.pieces.structure().bed(place) { site.pieces.all.get(piece)?.kind == :twig }
}

// Returns where the hen would lay next. She wants a cup around her, and a twig under the egg, since
// bare wire is too hard.
pub fn Clutch.next_place(self, site: Nest) -> Cell? {
  spec is_ready = @lying.size + @broken < 4 and site.built_marks() >= 8
  claim if result is some(place) {
    is_ready and not @lying.has(place) and has_twig_under(site, place)
  }

  claim if result is none and is_ready {
    every place in places { @lying.has(place) or not has_twig_under(site, place) }
  }

  if @lying.size + @broken >= places.size or site.built_marks() < marks_to_lay { return none }
  places.first_where(place => {
    not @lying.has(place) and bed(site, place).any(piece => site.pieces.all[piece].kind is :twig)
  })
}

pub fn Clutch.lay(edit self, site: Nest) -> Bool {
  spec next = (old self).next_place(site)
  claim result == (next is not none) and if result { @lying.last() == next }
  claim @broken == old @broken
  claim if result {
    @lying.last() is some(place)
      and @lying == old @lying + [place]
      and site.pieces.structure().bears(place)
  } else {
    @lying == old @lying
  }

  @lying.push(@next_place(site) else return false)
  true
}

// Drops the eggs that have nothing left under them, and returns their places.
pub fn Clutch.settle(edit self, site: Nest) -> List<Cell> {
  claim every place in old @lying { @lying.has(place) == (bed(site, place).size > 0) }
  claim @lying.size + @broken == old @lying.size + old @broken
  claim @lying == (old @lying).filter(place => site.pieces.structure().bears(place))
  claim result == (old @lying).filter(place => not site.pieces.structure().bears(place))
  claim result.size == @broken - old @broken

  bodies = site.surroundings().bodies
  fallen = @lying.filter(place => not bodies.any(((_, body)) => is_close_under(body, place)))
  @lying.retain(place => bodies.any(((_, body)) => is_close_under(body, place)))
  @broken += fallen.size
  fallen
}

spec fn is_bearer(best: Link?, bed: [Size], links: [Link?]) -> Bool {
  link = best else return every piece in bed { not is_linked(links, piece) }
  (any piece in bed { piece < links.size and links[piece] == link }) and every piece in bed {
    if is_linked(links, piece) { link.slack <= linked_slack(links, :piece(piece)) }
  }
}

// Returns the piece in an egg's bed that has the tightest chain under these links.
fn bearer(bed: [Size], links: [Link?]) -> Link? {
  claim is_bearer(result, bed, links)

  bed.filter_map(piece => links[piece]).min_by(link => link.slack)
}

// Returns a tightest chain from an egg in this place to the wall. Where several are as tight, it's
// one that goes through `favored`, if any does.
pub fn chain_under(site: Nest, place: Cell, favored: Size? = none) -> List<Joint> {
  spec standing = site.pieces.structure()
  claim if standing.bears(place) {
    standing.is_tightest_under(place, result)
  } else {
    result.is_empty()
  }

  claim if favored is some(piece) and standing.carries(piece, place) { goes_through(result, piece) }

  under = bed(site, place)
  first = bearer(under, site.pieces.links) else return []
  proof {
    support.a_linked_piece_has_a_chain(site.pieces.joints, site.pieces.links, first.joint.piece)
    support.a_link_has_the_slack_of_its_chain(
      site.pieces.joints, site.pieces.links, first.joint.piece,
    )
    support.links_show_the_slack(
      site.pieces.joints,
      site.pieces.links,
      standing.bed(place),
      first.slack - 1,
    )
  }

  linked = support.chain_from(site.pieces.links, first.joint.piece)
  piece = favored else return linked
  if linked.any(joint => joint.piece == piece) { return linked }
  tightest_through(site, piece, under, proof_only(place)) else linked
}

// Returns one of the tightest chains from an egg's bed that goes through this piece, or none if
// none does.
fn tightest_through(
  site: Nest,
  piece: Size,
  under: [Size],
  place: ProofOnly<Cell>,
) -> List<Joint>? {
  spec standing = site.pieces.structure()
  proved require under == standing.bed(place)
  claim (result is not none) == standing.carries(piece, place)
  claim if result is some(chain) {
    standing.is_tightest_under(place, chain) and goes_through(chain, piece)
  }

  (joints, links) = (site.pieces.joints, site.pieces.links)
  proof routes_show_what_is_carried(site.pieces, piece, place, bearer(under, links))
  first = try bearer(under, links)
  for start in under {
    if links[start]?.slack == first.slack
        and support.chain_through(joints, links, start, piece) is some(chain) {
      proof support.links_show_the_slack(joints, links, under, slack_of(chain) - 1)
      return chain
    }
  }

  none
}

// A hanger that's in a tightest chain of `carries` eggs. Without it `would_fall` eggs would have
// no chain at all, and the chains of the rest would have `added_slack` more slack between them.
pub data KeyHanger { piece: Size, carries: Int, would_fall: Int, added_slack: Int }

// The key hanger is the one that matters most to eggs in these places. There's none if their
// tightest chains have no hanger.
pub fn find_key_hanger(site: Nest, eggs: [Cell]) -> KeyHanger? {
  spec standing = site.pieces.structure()
  claim if result is some(hanger) { is_true_of(hanger, site, eggs) }

  // No hanger at all would drop more eggs, so if none is named then none would drop any.
  claim every piece, each in site.pieces.all {
    if each.kind is :hanger {
      standing.eggs_dropped(piece, eggs) <= (result?.would_fall else 0)
    }
  }

  // One is named whenever any tightest chain has a hanger, and no such hanger comes before it.
  claim every piece, each in site.pieces.all {
    if each.kind is :hanger and standing.eggs_carried(piece, eggs) > 0 {
      result is some(hanger) and any rival: KeyHanger {
        rival.piece == piece and is_true_of(rival, site, eggs) and not comes_before(rival, hanger)
      }
    }
  }

  beds = eggs.map(place => bed(site, place))
  var hangers = List<KeyHanger>()
  for piece in 0..site.pieces.all.size {
    invariant every hanger in hangers { is_true_of(hanger, site, eggs) and hanger.piece < piece }
    invariant every j in 0..hangers.size {
      every i in 0..j { hangers[i].piece < hangers[j].piece }
    }

    invariant every earlier in 0..piece {
      if site.pieces.all[earlier].kind is :hanger and standing.eggs_carried(earlier, eggs) > 0 {
        any hanger in hangers { hanger.piece == earlier }
      }
    }

    if site.pieces.all[piece].kind is not :hanger { continue }
    carries = eggs_over(site, piece, beds, proof_only(eggs))
    if carries == 0 { continue }

    (would_fall, added_slack) = harm_without(site, piece, beds, proof_only(eggs))
    hangers.push(KeyHanger { piece, carries, would_fall, added_slack })
  }

  prove every piece in 0..site.pieces.all.size {
    if standing.eggs_carried(piece, eggs) == 0 { standing.eggs_dropped(piece, eggs) == 0 }
  } by {
    only_a_carrier_drops_eggs(site.pieces, piece, eggs)
  }

  // In a tie this is the earliest, which was left in the street first.
  hangers.max_by(hanger => (hanger.would_fall, hanger.carries, hanger.added_slack))
}

// Whether this is a hanger in an egg's tightest chain, and what's said of it is so.
pub spec fn is_true_of(hanger: KeyHanger, site: Nest, eggs: [Cell]) -> Bool {
  standing = site.pieces.structure()
  site.pieces.all.get(hanger.piece)?.kind == :hanger
    and hanger.carries == standing.eggs_carried(hanger.piece, eggs)
    and hanger.carries > 0
    and standing.loosens_in_all(hanger.piece, eggs, hanger.added_slack)
    and hanger.would_fall == standing.eggs_dropped(hanger.piece, eggs)
    and (hanger.would_fall == 0 and hanger.added_slack <= 0)
      == every place in eggs { standing.can_spare(hanger.piece, place) }
}

// Pieces are numbered in the order that the player left them.
spec fn comes_before(one: KeyHanger, other: KeyHanger) -> Bool {
  if one.would_fall != other.would_fall { return one.would_fall > other.would_fall }
  if one.carries != other.carries { return one.carries > other.carries }
  if one.added_slack != other.added_slack { return one.added_slack > other.added_slack }
  one.piece < other.piece
}

// Returns how many eggs have this piece in one of their tightest chains.
fn eggs_over(site: Nest, piece: Size, beds: [List<Size>], eggs: ProofOnly<List<Cell>>) -> Int {
  spec standing = site.pieces.structure()
  proved require beds.size == eggs.size
    and every at, place in eggs { beds[at] == standing.bed(place) }
  claim result == standing.eggs_carried(piece, eggs)

  var count = 0
  for at, under in beds {
    if tightest_through(site, piece, under, proof_only(eggs[at])) is not none { count += 1 }
  }

  count
}

// Returns how many eggs would have no chain without this piece, and how much more slack the chains
// of the rest would have.
fn harm_without(
  site: Nest,
  piece: Size,
  beds: [List<Size>],
  eggs: ProofOnly<List<Cell>>,
) -> (Int, Int) {
  spec standing = site.pieces.structure()
  proved require beds.size == eggs.size
    and every at, place in eggs { beds[at] == standing.bed(place) }
  claim result.0 == standing.eggs_dropped(piece, eggs)
  claim standing.loosens_in_all(piece, eggs, result.1)
  claim (result.0 == 0 and result.1 <= 0)
    == every place in eggs { standing.can_spare(piece, place) }

  left = site.pieces.joints_without([:piece(piece)])
  without = support.find_links(site.pieces.all.size, left)
  var would_fall = 0, added = List<Int>()
  for at, under in beds {
    invariant would_fall == standing.eggs_dropped(piece, eggs[..at]) and added.sum() >= 0
    invariant (would_fall == 0 and added.sum() == 0)
      == every place in eggs[..at] { standing.can_spare(piece, place) }

    (now, then) = (bearer(under, site.pieces.links), bearer(under, without))
    proof bearers_show_the_harm(site.pieces, piece, without, eggs[at], now, then)
    if now is not none and then is none { would_fall += 1 }
    added.push(
      if now is some(tight) and then is some(loose) { loose.slack - tight.slack } else { 0 }
    )
  }

  (would_fall, added.sum())
}
