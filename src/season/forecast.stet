// What would fall by the end of the next gale, as the nest is or with one piece woven.
part of season

// Whether a spring would last until a gale's last gust. If it needs an egg, then it would end first
// as things stand, but the hen could still lay.
pub type Course = lasts | needs_an_egg | ends_first

// The pieces and the eggs that would fall by the end of the gale on `day`, or by the end of the
// spring if that `ends_first`.
pub data Forecast { day: Int, pieces: List<Size>, eggs: Int, course: Course }

// A piece's hold and the forecast, as they would be if it were woven now.
pub data Preview { hold: Int, forecast: Forecast? }

// Returns what would fall by the end of the next gale, if nothing were added, woven or
// pulled, or none if no gust is to come.
pub fn Season.forecast(self) -> Forecast? {
  claim result?.day == @prospect().coming_gale()?.day
  claim if result is some(forecast) { foresees(forecast, @prospect()) }

  if @ending is not none { return none }
  gale = try @gales.first_where(each => @ticks < last_tick_of(each))

  // Each gust changes what's held and sheltered for the next, and losing the eggs ends the spring.
  // So this plays a copy on as `tick` would, without the cat and the crows.
  end = last_tick_of(gale)
  var later = copy self
  while later.ticks < end and later.ending is none {
    // Each pass is one `Prospect.next`, so it doesn't change where the prospect ends up.
    invariant later.prospect().until(end) == @prospect().until(end)
    invariant later.prospect().weathered(end) == @prospect().weathered(end)

    later.advance_clock()
    if later.gust_due() is some(gust) { _ = later.blow(gust) }
    later.ending = later.ending_due()
  }

  eggs = later.clutch.broken - @clutch.broken
  course: Course = if later.ticks >= end {
    :lasts
  } else if @is_laying_over() {
    :ends_first
  } else {
    :needs_an_egg
  }

  // A new egg would keep the spring going, and the nest would then have to stand the other gusts.
  if course is :needs_an_egg {
    while later.ticks < end {
      invariant later.prospect().weathered(end) == @prospect().weathered(end)

      later.advance_clock()
      if later.gust_due() is some(gust) { _ = later.blow(gust) }
    }
  }

  var pieces = List<Size>()
  for at in 0..@site.pieces.all.size {
    invariant every i in 1..pieces.size { pieces[i - 1] < pieces[i] }
    invariant every piece: Size {
      pieces.has(piece)
        == (piece < at
          and @site.pieces.is_built_in(piece)
          and not later.site.pieces.is_built_in(piece))
    }

    if @site.pieces.is_built_in(at) and not later.site.pieces.is_built_in(at) { pieces.push(at) }
  }

  Forecast { day: gale.day, pieces, eggs, course }
}

// Whether a forecast lists just the pieces that would fall, each once, and counts just the eggs
// that would. While an egg can still be laid, the end of the spring spares no piece.
spec fn foresees(forecast: Forecast, now: Prospect) -> Bool {
  end = last_gust_on(forecast.day)
  then = now.until(end)
  left = if now.can_lay() { now.weathered(end) } else { then.standing }
  (every piece: Size {
    forecast.pieces.has(piece) == (now.standing.has(piece) and not left.has(piece))
  })
    and (every at in 1..forecast.pieces.size { forecast.pieces[at - 1] < forecast.pieces[at] })
    and forecast.eggs == then.broken - now.broken
    and match forecast.course {
      :lasts => then.ticks >= end
      :needs_an_egg => then.ticks < end and now.can_lay()
      :ends_first => then.ticks < end and not now.can_lay()
    }
}

fn last_tick_of(gale: Gale) -> Int { (gale.day - 1) * ticks_per_day + last_gust }

pub fn Season.preview(self, piece: Size) -> Preview {
  spec standing = @structure().woven(piece)
  claim if standing.has(piece) { is_hold_of(standing.joints, piece, result.hold) }
  claim result.forecast?.day == @prospect().coming_gale()?.day
  claim if result.forecast is some(forecast) {
    foresees(forecast, Prospect { ..@prospect(), standing })
  }

  var woven = copy self
  woven.site.weave(piece)
  Preview { hold: woven.site.pieces.hold(piece), forecast: woven.forecast() }
}

// Whether some one weave would leave fewer eggs to fall.
pub fn Season.can_a_weave_save_an_egg(self) -> Bool {
  if @clutch.lying.is_empty() { return false }
  now = @forecast() else return false
  now.eggs > 0 and @site.pieces.weavable().any(piece => {
    @preview(piece).forecast is some(then) and then.eggs < now.eggs
  })
}
