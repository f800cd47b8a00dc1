// The order in which things happen in a tick.
part of season

// Moves everything on by one tick, and returns what happened.
pub fn Season.tick(edit self) -> List<News> {
  spec was = old self
  claim is_built_by_crows(was.site.pieces.all, @site.pieces.all, result)

  // The crows may weave the offered piece and add to the nest, and then any gust that's due does
  // what a gust does. Nothing else happens to it.
  claim if was.ending is none {
    @ticks == was.ticks + 1 and any built: Structure {
      was.structure_if(has_woven(result)).is_part_of(built)
        and (has_kept(result) or built == was.structure_if(has_woven(result)))
        and @structure() == built.after_any(gust_at(@gales, @ticks))
    }
  }

  // Only a crow that finishes its work weaves, and just that costs a peanut.
  claim weaves_nothing_new(was.structure_if(has_woven(result)).joints, @site.pieces.joints)
  claim @peanuts == was.peanuts - if has_woven(result) { 1 } else { 0 }
  claim every each in result {
    if each is :woven(bird, piece, hold) { was.is_about_to_weave(bird, piece, hold) }
  }

  // A crow lets go only of what it had, and only for an offer, and that costs no peanut.
  claim every each in result {
    if each is :let_go(bird, piece) {
      was.offer is not none
        and was.site.pieces.all.get(piece)?.place == :beak(bird)
        and @peanuts == was.peanuts
    }
  }

  // An offer stands until it's met, or there's news that it has lapsed.
  claim if was.ending is none {
    if has_woven(result) { @offer is none } else { @follows_offer(was.offer, result) }
  }

  // Whatever the crows do, a piece stays unless a gust pulls harder than part of its chain is held.
  claim every (piece, body) in was.structure().bodies {
    @structure().bodies.has((piece, body))
      or (gust_at(@gales, @ticks) is some(gust)
        and not was.structure().has_firm_chain(piece, gust.force))
  }

  // An egg stays for as long as there's a piece under it.
  claim every place in was.clutch.lying { @clutch.lying.has(place) == @structure().bears(place) }

  // Unless a piece is kept or an egg is laid, the spring goes just as the forecast expects, or
  // after a weave, as the preview does.
  claim has_kept(result)
    or result.has(:laid)
    or @prospect()
      == Prospect { ..was.prospect(), standing: was.structure_if(has_woven(result)) }.next()

  // The news of those is true.
  claim had_what_they_kept(was.site.pieces.all, result)

  claim @clutch.lying.size + @clutch.broken
    == was.clutch.lying.size + was.clutch.broken + if result.has(:laid) { 1 } else { 0 }
  claim if result.has(:laid) { 6 <= day_at(@ticks) <= 12 and was.prospect().can_lay() }

  // The spring ends just when and how it should, and then time stops.
  claim if was.ending is none { (@ending is not none) == @prospect().should_end() }
  claim if was.ending is none and @ending is some(ending) { is_earned(ending, @clutch) }
  claim if was.ending is not none { identical(self, was) and result.is_empty() }

  if @ending is not none { return [] }

  @advance_clock()
  @street.prowl(@litter().map(((_, spot)) => spot), edit @rng)
  emptied = @let_crow_take_job()
  weave = @let_crow_weave()
  spec woven = was.structure_if(weave is not none)
  var news = @let_crows_act()
  if emptied is some(how) { news.push(how) }
  if weave is some(done) { news.push(done) }
  spec built = @structure()

  // A crow that has only just taken the job can't finish it, so a weave comes before any new piece.
  prove woven.is_part_of(built) and (has_kept(news) or built == woven)
  prove has_woven(news) == (weave is not none)
  if @gust_due() is some(gust) {
    proof {
      if was.offer is some(piece) {
        structure.weaving_keeps_chains_firm(was.structure(), piece, gust.force)
      }

      structure.a_gust_spares_firm_chains(woven, built, gust)
    }

    news.push(@blow(gust))
  }

  // A gust only takes pieces away, and its news is of no crow.
  prove had_what_they_kept(was.site.pieces.all, news) and not news.has(:laid)
  prove is_built_by_crows(was.site.pieces.all, @site.pieces.all, news)
  prove every place in was.clutch.lying { @clutch.lying.has(place) == @structure().bears(place) }
  if @let_offer_lapse() is some(piece) { news.push(:lapsed(piece)) }
  if @lay_if_ready() { news.push(:laid) }
  @ending = @ending_due()

  // Time stops at the end, and mustn't leave a piece in mid-air.
  if @ending is not none { @falls.clear() }
  news
}
