// The proofs that the forecast and the preview come true. The game never calls these.
part of season

pub type Move = wait | walk(i8) | leave(Kind) | kick | fix_peg(Cell) | offer(Size)

// Reads the forecast, and then plays the real spring with the crows and the cat at work, while the
// player does anything but pull a peg. The hen may lay. It returns false only if the forecast was
// wrong.
pub fn is_forecast_right(spring: Season, moves: [Move]) -> Bool {
  claim result

  forecast = spring.forecast() else return true
  end = (forecast.day - 1) * ticks_per_day + last_gust
  could_lay = spring.day() <= 12 and spring.clutch.lying.size + spring.clutch.broken < 4
  var later = copy spring, has_laid = false
  for move in moves {
    invariant if not has_laid { later.prospect().until(end) == spring.prospect().until(end) }
    invariant later.prospect().weathered(end) == spring.prospect().weathered(end)
    invariant could_lay or not (has_laid or later.prospect().can_lay())

    if later.ticks >= end { break }
    match move {
      :wait => {
        news = later.tick()
        if news.any(each => each is :kept(_, _) | :woven(_, _, _)) { return true }
        if news.has(:laid) { has_laid = true }
      }
      :walk(steps) => later.walk(steps)
      :leave(kind) => _ = later.leave(kind)
      :kick => _ = later.kick()
      :fix_peg(cell) => _ = later.fix_peg(cell) catch _ {}
      :offer(piece) => _ = later.toggle_offer(piece) catch _ {}
    }
  }

  if later.ticks < end and later.ending is none { return true }
  for piece in 0..spring.site.pieces.all.size {
    has_fallen = spring.site.pieces.is_built_in(piece) and not later.site.pieces.is_built_in(piece)
    is_at_risk = forecast.pieces.has(piece)
    if has_fallen and not is_at_risk { return false }
    if is_at_risk and not has_fallen and (later.ticks >= end or not could_lay) { return false }
  }

  has_laid or later.clutch.broken == spring.clutch.broken + forecast.eggs
}

// Reads the offered piece's preview, and then plays the real spring until a crow has woven it. It
// returns false only if nothing else has changed, and the preview was wrong.
pub fn is_preview_right(spring: Season) -> Bool {
  claim result

  piece = spring.offer else return true
  if not spring.site.pieces.can_weave(piece) { return true }
  preview = spring.preview(piece)
  end = ((preview.forecast?.day else 0) - 1) * ticks_per_day + last_gust
  spec standing = spring.structure().woven(piece)
  spec shown = Prospect { ..spring.prospect(), standing }
  var later = copy spring
  while later.offer is not none {
    invariant later.offer is none or later.offer == piece
    invariant later.structure() == spring.structure_if(later.offer is none)
    invariant later.prospect().coming_gale() == spring.prospect().coming_gale()
    invariant later.clutch.broken == spring.clutch.broken
    invariant preview.forecast is none
      or have_one_end(Prospect { ..later.prospect(), standing }, shown, end)

    news = later.tick()
    if news.any(each => each is :kept(_, _) | :laid) or later.ending is not none { return true }
    if later.gust_due() is not none or later.ticks == end { return true }
  }

  hold = later.site.pieces.hold(piece)
  prove support.withstands(standing.joints, piece, hold)
  prove support.withstands(standing.joints, piece, preview.hold)
  if hold != preview.hold { return false }

  // The forecast counts differently once day 12 is over.
  if later.is_laying_over() != spring.is_laying_over() { return true }
  forecast = later.forecast()
  proof {
    if forecast is some(real) and preview.forecast is some(expected) {
      same_members_sorted(real.pieces, expected.pieces, (one, other) => one < other)
    }
  }

  forecast == preview.forecast
}

spec fn have_one_end(one: Prospect, other: Prospect, end: Int) -> Bool {
  one.until(end) == other.until(end) and one.weathered(end) == other.weathered(end)
}

proof fn eggs_land_in_time(falls: [Fall], now: Int) {
  claim eggs_in(falls.filter(fall => now < fall.since + ticks_to_fall))
    == eggs_in(falls).filter(since => now < since + 12)

  if falls.size > 0 { eggs_land_in_time(falls[..falls.size - 1], now) }
}
