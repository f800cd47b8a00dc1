// The eggs, what they lie on, and which hanger they depend on.
import ./nest { Nest }
import ./shape { middle_of }
import ./support { Cell, Joint, Link }
import ./wall

// Each egg has its own place on the floor of the cup. They're filled from the middle outward.
pub const places = [
  Cell { column: 21, row: 7 },
  Cell { column: 23, row: 7 },
  Cell { column: 19, row: 7 },
  Cell { column: 25, row: 7 },
]

// How many of the cup's marks have to be built before the hen will lay.
pub const marks_to_lay = 8

pub type Clutch { pub readonly lying: List<Cell> = [], pub readonly broken: Size = 0 }

pub fn Clutch.new() -> Clutch { Clutch {} }

// Returns the pieces that an egg in this place lies on.
pub fn bed(site: Nest, place: Cell) -> List<Size> {
  claim result == site.pieces.structure().bed(place)
  claim (result.size > 0) == site.pieces.structure().bears(place)

  middle = middle_of(place).x
  site.surroundings().bodies.filter_map(((piece, body)) => {
    is_close = body.dots.any(dot => dot.y <= wall.cup_floor + 4 and (dot.x - middle).abs() <= 2)
    if is_close { piece } else { none }
  })
}

// Returns where the hen would lay next. She wants a cup around her, and a twig under the egg, since
// bare wire is too hard.
pub fn Clutch.next_place(self, site: Nest) -> Cell? {
  if @lying.size + @broken >= places.size or site.built_marks() < marks_to_lay { return none }
  places.first_where(place => {
    not @lying.has(place) and bed(site, place).any(piece => site.pieces.all[piece].kind is :twig)
  })
}

pub fn Clutch.lay(edit self, site: Nest) -> Bool {
  claim @broken == old @broken
  claim if result {
    @lying.last() is some(place)
      and @lying == old @lying + [place]
      and site.pieces.structure().bears(place)
  } else {
    @lying == old @lying
  }

  @lying.push(@next_place(site) else return false)
  true
}

// Call this whenever pieces have left the nest. It returns the places of the eggs that fell.
pub fn Clutch.settle(edit self, site: Nest) -> List<Cell> {
  claim every place in old @lying { @lying.has(place) == (bed(site, place).size > 0) }
  claim @lying.size + @broken == old @lying.size + old @broken
  claim @lying == (old @lying).filter(place => site.pieces.structure().bears(place))
  claim result.size == @broken - old @broken

  fallen = @lying.filter(place => not (bed(site, place).size > 0))
  @lying.retain(place => bed(site, place).size > 0)
  @broken += fallen.size
  fallen
}

// Returns the piece in an egg's bed that has the tightest chain under these links.
fn bearer(bed: [Size], links: [Link?]) -> Link? {
  claim (result is none) == every piece in bed { links[piece] is none }
  claim if result is some(best) {
    (any piece in bed { links[piece] == best }) and every piece in bed {
      if links[piece] is some(link) { best.slack <= link.slack }
    }
  }

  bed.filter_map(piece => links[piece]).min_by(link => link.slack)
}

// Returns the tightest chain from an egg in this place to the wall.
pub fn chain_under(site: Nest, place: Cell) -> List<Joint> {
  spec standing = site.pieces.structure()
  claim if standing.bears(place) {
    standing.is_tightest_under(place, result)
  } else {
    result.is_empty()
  }

  first = bearer(bed(site, place), site.pieces.links) else return []
  proof {
    support.a_linked_piece_has_a_chain(site.pieces.joints, site.pieces.links, first.joint.piece)
    support.a_link_has_the_slack_of_its_chain(
      site.pieces.joints, site.pieces.links, first.joint.piece,
    )
    support.links_show_the_slack(
      site.pieces.joints,
      site.pieces.links,
      standing.bed(place),
      first.slack - 1,
    )
  }

  support.chain_from(site.pieces.links, first.joint.piece)
}

// A hanger that's in the tightest chains of `carries` eggs. Without it `would_fall` eggs would have
// no chain at all, and the chains of the rest would have `added_slack` more slack between them.
pub data Keystone { piece: Size, carries: Int, would_fall: Int, added_slack: Int }

// Returns the hanger that matters most to eggs in these places, or none if their tightest chains
// have no hanger.
pub fn keystone(site: Nest, eggs: [Cell]) -> Keystone? {
  chains = eggs.map(place => chain_under(site, place))
  beds = eggs.map(place => bed(site, place))
  var hangers = List<Keystone>()
  for piece, each in site.pieces.all {
    carries = chains.count(chain => chain.any(joint => joint.piece == piece))
    if each.kind is not :hanger or carries == 0 { continue }

    without = support.find_links(site.pieces.all.size, site.pieces.joints_without([:piece(piece)]))
    var would_fall = 0, added_slack = 0
    for under in beds {
      now = bearer(under, site.pieces.links) else continue
      match bearer(under, without) {
        some(then) => added_slack += then.slack - now.slack
        none => would_fall += 1
      }
    }

    hangers.push(Keystone { piece, carries, would_fall, added_slack })
  }

  hangers.max_by(hanger => (hanger.would_fall, hanger.carries, hanger.added_slack))
}
