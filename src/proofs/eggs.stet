// The lemmas behind what's said of the key hanger.
part of eggs

proof fn bearers_show_the_harm(
  pieces: Pieces,
  piece: Size,
  without: [Link?],
  place: Cell,
  now: Link?,
  then: Link?,
) {
  standing = pieces.structure()
  left = uncut(pieces.joints, [:piece(piece)])

  require is_grounded(left, without), is_complete(left, without)
  require is_bearer(now, standing.bed(place), pieces.links),
    is_bearer(then, standing.bed(place), without)

  claim standing.drops(piece, place) == (now is not none and then is none)
  claim if now is some(tight) and then is some(loose) { tight.slack <= loose.slack }
  claim standing.loosens(
    piece,
    place,
    if now is some(tight) and then is some(loose) { loose.slack - tight.slack } else { 0 },
  )
  claim standing.can_spare(piece, place) == (now is none or then?.slack == now?.slack)

  structure.a_bed_bears_while_it_has_a_chain(standing, [:piece(piece)], place)
  support.links_show_the_chains(left, without)
  prove standing.bears(place) == (now is not none)
  prove every slack: Int {
    hangs_within(pieces.joints, standing.bed(place), slack)
      == (now is some(link) and link.slack <= slack)
  } by {
    support.links_show_the_slack(pieces.joints, pieces.links, standing.bed(place), slack)
  }

  prove every slack: Int {
    hangs_within(left, standing.bed(place), slack) == (then is some(link) and link.slack <= slack)
  } by {
    support.links_show_the_slack(left, without, standing.bed(place), slack)
  }

  if then is some(loose) {
    prove hangs_within(left, standing.bed(place), loose.slack)
    support.more_joints_hang_as_well(left, pieces.joints, standing.bed(place), loose.slack)
  }

  if now is some(tight) {
    prove hangs_within(pieces.joints, standing.bed(place), tight.slack)
  }
}

// The tightest chains under an egg are the tightest from those pieces of its bed that tie with its
// bearer.
proof fn routes_show_what_is_carried(pieces: Pieces, piece: Size, place: Cell, first: Link?) {
  standing = pieces.structure()
  (joints, links, under) = (pieces.joints, pieces.links, standing.bed(place))

  require is_bearer(first, under, links)

  claim if standing.carries(piece, place) {
    first is some(link) and any start in under {
      linked_slack(links, :piece(start)) == link.slack and has_route(joints, links, start, piece)
    }
  }

  prove every start in under {
    every chain: Chain {
      if is_chain(joints, start, chain.joints)
          and not hangs_within(joints, under, slack_of(chain.joints) - 1)
          and goes_through(chain.joints, piece) {
        first is some(link)
          and linked_slack(links, :piece(start)) == link.slack
          and is_route(joints, links, start, piece, chain.joints)
      }
    }
  } by {
    support.no_chain_is_tighter(joints, links, start, chain.joints)
    support.links_show_the_slack(joints, links, under, slack_of(chain.joints) - 1)
  }
}

// This steps from `start` to the tightest piece in the bed, whose chain is then left whole.
proof fn only_a_carrier_drops_an_egg(pieces: Pieces, piece: Size, place: Cell, start: Size) {
  standing = pieces.structure()
  (joints, links, under) = (pieces.joints, pieces.links, standing.bed(place))
  slack = linked_slack(links, :piece(start))

  require under.has(start), not standing.carries(piece, place)

  claim not standing.drops(piece, place)

  decreases max(slack, 0)

  prove every each in under { is_linked(links, each) }
  if under.first_where(each => linked_slack(links, :piece(each)) < slack) is some(tighter) {
    only_a_carrier_drops_an_egg(pieces, piece, place, tighter)
  } else {
    chain = Chain { joints: support.linked_chain(links, start) }
    support.a_linked_piece_has_a_chain(joints, links, start)
    support.a_link_has_the_slack_of_its_chain(joints, links, start)
    support.links_show_the_slack(joints, links, under, slack - 1)
    structure.other_pieces_drop_nothing(standing, piece, place, chain.joints)
  }
}

proof fn only_a_carrier_drops_eggs(pieces: Pieces, piece: Size, eggs: [Cell]) {
  standing = pieces.structure()

  claim standing.eggs_dropped(piece, eggs) <= standing.eggs_carried(piece, eggs)

  prove every place in eggs {
    if standing.bears(place) and not standing.carries(piece, place) {
      not standing.drops(piece, place)
    }
  } by {
    only_a_carrier_drops_an_egg(pieces, piece, place, standing.bed(place)[0])
  }
}
