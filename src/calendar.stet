// The calendar, as specs for claims to use. Its numbers are written out, as NOTES.md gives them, so
// that they check the season's constants.
import ./wind { Gale, Gust }

// Each gale's day and force.
pub spec fn all_gales(is_hard: Bool) -> [(Int, Int)] {
  if is_hard { return [(5, 9), (9, 12), (13, 14), (16, 15), (19, 16)] }
  [(5, 8), (9, 11), (13, 13), (16, 14), (19, 15)]
}

pub spec fn day_at(ticks: Int) -> Int { ticks / 120 + 1 }

pub spec fn last_gust_on(day: Int) -> Int { (day - 1) * 120 + 90 }

// The gust that strikes at this tick, if any does.
pub spec fn gust_at(gales: [Gale], ticks: Int) -> Gust? {
  gale = gales.first_where(each => each.day >= day_at(ticks)) else return none
  (peak, into_day) = (gale.peak, ticks % 120)
  if gale.day > day_at(ticks) {
    return if into_day == 60 { Gust { ..peak, force: peak.force - 5 } } else { none }
  }

  match into_day {
    30 => Gust { ..peak, force: peak.force - 2 }
    60 => Gust { ..peak, force: peak.force - 1 }
    90 => peak
    else => none
  }
}
