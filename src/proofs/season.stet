// The proof that the forecast comes true. The game never calls this.
part of season

pub type Move = wait | walk(i8) | leave(Kind) | kick | fix_peg(Cell) | offer(Size)

// Reads the forecast, and then plays the real spring with the crows and the cat at work, while the
// player does anything but pull a peg. The hen may lay. It returns false only if the forecast was
// wrong.
pub fn is_forecast_right(spring: Season, moves: [Move]) -> Bool {
  claim result

  forecast = spring.forecast() else return true
  end = (forecast.day - 1) * ticks_per_day + last_gust
  could_lay = spring.day() <= 12 and spring.clutch.lying.size + spring.clutch.broken < 4
  var later = copy spring, has_laid = false
  for move in moves {
    invariant if not has_laid { later.prospect().until(end) == spring.prospect().until(end) }
    invariant later.prospect().weathered(end) == spring.prospect().weathered(end)
    invariant could_lay or not (has_laid or later.prospect().can_lay())

    if later.ticks >= end { break }
    match move {
      :wait => {
        news = later.tick()
        if news.any(each => each is :kept(_, _) | :woven(_, _, _)) { return true }
        if news.has(:laid) { has_laid = true }
      }
      :walk(steps) => later.walk(steps)
      :leave(kind) => _ = later.leave(kind)
      :kick => _ = later.kick()
      :fix_peg(cell) => _ = later.fix_peg(cell) catch _ {}
      :offer(piece) => _ = later.toggle_offer(piece) catch _ {}
    }
  }

  if later.ticks < end and later.ending is none { return true }
  for piece in 0..spring.site.pieces.all.size {
    has_fallen = spring.site.pieces.is_built_in(piece) and not later.site.pieces.is_built_in(piece)
    is_at_risk = forecast.pieces.has(piece)
    if has_fallen and not is_at_risk { return false }
    if is_at_risk and not has_fallen and (later.ticks >= end or not could_lay) { return false }
  }

  has_laid or later.clutch.broken == spring.clutch.broken + forecast.eggs
}

proof fn eggs_land_in_time(falls: [Fall], now: Int) {
  claim eggs_in(falls.filter(fall => now < fall.since + ticks_to_fall))
    == eggs_in(falls).filter(since => now < since + 12)

  if falls.size > 0 { eggs_land_in_time(falls[..falls.size - 1], now) }
}
