// The crows' ordinary turns, in which they fetch pieces and build with them.
part of season

// Crows ignore a piece for this long after one of them has given up on it.
const ticks_shunned = 100

fn Season.let_crows_act(edit self) -> List<News> {
  spec was = old self
  claim is_built_by_crows(was.site.pieces.all, @site.pieces.all, result)
  claim was.structure().is_part_of(@structure())
  claim @prospect() == Prospect { ..was.prospect(), standing: @structure() }
  claim has_kept(result) or @structure() == was.structure()
  claim not has_woven(result) and not has_let_go(result)
  claim not result.has(:laid) and had_what_they_kept(was.site.pieces.all, result)

  // After a job, the hen doesn't go for a piece or pick one up while she could lay.
  spec must_lay = was.has_hen_had_job() and was.hens_errand() != :carrying and was.could_hen_lay()
  claim if must_lay { @hens_errand() is not some(:fetching(_) | :carrying) }

  @turn_hen_back_to_lay()
  var news = List<News>()
  for at in 0..@crows.size {
    // The claims hold after each crow's turn.
    invariant is_built_by_crows(was.site.pieces.all, @site.pieces.all, news)
    invariant was.structure().is_part_of(@structure())
    invariant @prospect() == Prospect { ..was.prospect(), standing: @structure() }
    invariant has_kept(news) or @structure() == was.structure()

    // A crow that hasn't had its turn still has what it had, so it can't build with a new piece.
    invariant every piece, each in @site.pieces.all {
      if each.place is :beak(bird) and Int(bird) >= at { each == was.site.pieces.all[piece] }
    }

    // A hen that must lay has been sent to, unless she's at work, and her turn comes first.
    invariant if must_lay {
      @hens_errand() is not some(:fetching(_) | :carrying)
        and (at > 0 or @hens_errand() is not some(:searching(_)))
    }

    findable = @findable_by(@crows[at].bird)
    is_nest_busy = @crows.any(crow => crow.is_at_nest())
    if @crows[at].act(edit @site, findable, is_nest_busy, edit @rng) is some(outcome) {
      if @start_fall_unless_kept(outcome) {
        @shunned_until[outcome.piece] = @ticks + ticks_shunned
        news.push(:dropped(outcome.bird, outcome.piece))
      } else {
        news.push(:kept(outcome.bird, outcome.piece))
      }
    }
  }

  news
}

fn Season.findable_by(self, bird: Bird) -> List<(Size, Spot)> {
  @litter().filter(((piece, spot)) => {
    is_mates = @crows.any(crow => crow.bird != bird and crow.errand == :fetching(piece))
    is_shunned = @shunned_until.get(piece) is some(until) and @ticks < until
    @street.obstacle(spot) is none and not is_mates and not is_shunned
  })
}

// Whether each piece in the nest was there before, or else came from the beak of a crow that's said
// to have kept it.
spec fn is_built_by_crows(before: [Piece], after: [Piece], news: [News]) -> Bool {
  after.size == before.size and every at, piece in after {
    if piece.place is :nest(_) {
      piece == before[at] or (before[at].place is :beak(bird) and news.has(:kept(bird, at)))
    }
  }
}

spec fn had_what_they_kept(before: [Piece], news: [News]) -> Bool {
  every each in news {
    if each is :kept(bird, piece) { before.get(piece)?.place == :beak(bird) }
  }
}

spec fn has_kept(news: [News]) -> Bool {
  any each in news { each is :kept(_, _) }
}
