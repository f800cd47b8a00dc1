// The lemma behind what's said of the keystone.
part of eggs

proof fn bearers_show_the_harm(
  pieces: Pieces,
  piece: Size,
  without: [Link?],
  place: Cell,
  now: Link?,
  then: Link?,
) {
  standing = pieces.structure()
  left = uncut(pieces.joints, [:piece(piece)])

  require is_grounded(left, without), is_complete(left, without)
  require is_bearer(now, standing.bed(place), pieces.links),
    is_bearer(then, standing.bed(place), without)

  claim standing.drops(piece, place) == (now is not none and then is none)
  claim if now is some(tight) and then is some(loose) { tight.slack <= loose.slack }
  claim standing.can_spare(piece, place) == (now is none or then?.slack == now?.slack)

  structure.a_bed_bears_while_it_has_a_chain(standing, [:piece(piece)], place)
  support.links_show_the_chains(left, without)
  prove standing.bears(place) == (now is not none)
  prove every slack: Int {
    hangs_within(pieces.joints, standing.bed(place), slack)
      == (now is some(link) and link.slack <= slack)
  } by {
    support.links_show_the_slack(pieces.joints, pieces.links, standing.bed(place), slack)
  }

  prove every slack: Int {
    hangs_within(left, standing.bed(place), slack) == (then is some(link) and link.slack <= slack)
  } by {
    support.links_show_the_slack(left, without, standing.bed(place), slack)
  }

  if then is some(loose) {
    prove hangs_within(left, standing.bed(place), loose.slack)
    support.more_joints_hang_as_well(left, pieces.joints, standing.bed(place), loose.slack)
  }

  if now is some(tight) {
    prove hangs_within(pieces.joints, standing.bed(place), tight.slack)
  }
}
