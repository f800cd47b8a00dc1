// What becomes of a nest that's left alone, as specs for claims to use. The forecast and the real
// spring are each proved to follow this, which is why they agree.
import ./calendar { day_at, gust_at, last_gust_on }
import ./structure { Structure }
import ./support { Cell }
import ./wind { Gale, Gust }

// All of a spring that decides what will fall. `falling` has the tick at which each egg that's
// still in the air fell.
pub spec data Prospect {
  gales: List<Gale>,
  ticks: Int,
  standing: Structure,
  lying: List<Cell>,
  broken: Int,
  falling: List<Int>,
  is_over: Bool,
}

pub spec fn Prospect.aged(self) -> Prospect {
  Prospect { ..self, ticks: @ticks + 1, falling: @falling.filter(since => @ticks + 1 < since + 12) }
}

pub spec fn Prospect.struck_by(self, gust: Gust) -> Prospect {
  standing = @standing.after(gust)
  lost = @lying.filter(place => not standing.bears(place))
  Prospect {
    ..self,
    standing,
    lying: @lying.filter(place => standing.bears(place)),
    broken: @broken + lost.size,
    falling: @falling + lost.map(_ => @ticks),
  }
}

// A spring ends when its eggs hatch, or there's none and no more can be laid.
pub spec fn Prospect.should_end(self) -> Bool {
  day = day_at(@ticks)
  @falling.is_empty() and if @lying.is_empty() { day > 12 or @broken >= 4 } else { day >= 20 }
}

// One tick later, with nothing added, woven or pulled.
pub spec fn Prospect.next(self) -> Prospect {
  if @is_over { return self }
  aged = @aged()
  blown = if gust_at(@gales, aged.ticks) is some(gust) { aged.struck_by(gust) } else { aged }
  Prospect { ..blown, is_over: blown.should_end() }
}

// At this tick, or at the end of the spring if that comes first.
pub spec fn Prospect.until(self, end: Int) -> Prospect {
  decreases max(end - @ticks, 0)

  if @ticks >= end or @is_over { self } else { @next().until(end) }
}

// The first gale that has a gust still to come.
pub spec fn Prospect.coming_gale(self) -> Gale? {
  if @is_over { none } else { @gales.first_where(gale => @ticks < last_gust_on(gale.day)) }
}

pub spec fn Prospect.can_lay(self) -> Bool { day_at(@ticks) <= 12 and @lying.size + @broken < 4 }

// What's standing at this tick, if every gust until then strikes.
pub spec fn Prospect.weathered(self, end: Int) -> Structure {
  weather(@standing, @gales, @ticks, end)
}

spec fn weather(standing: Structure, gales: [Gale], ticks: Int, end: Int) -> Structure {
  decreases max(end - ticks, 0)

  // The wind never adds a piece.
  claim every piece: Int {
    if result.has(piece) { standing.has(piece) }
  }

  if ticks >= end { return standing }
  weather(standing.after_any(gust_at(gales, ticks + 1)), gales, ticks + 1, end)
}
