// The days of a spring, and when and how it ends.
part of season

pub const ticks_per_day = 120
pub const hatching_day = 20

pub type Ending = hatched(chicks: Size) | no_eggs | eggs_lost

pub fn Season.day(self) -> Int { @ticks / ticks_per_day + 1 }

fn Season.advance_clock(edit self) {
  claim @prospect() == (old self).prospect().aged()

  @ticks += 1
  now = @ticks
  proof eggs_land_in_time(@falls, now)
  @falls.retain(fall => now < fall.since + ticks_to_fall)
}

// The ending waits for any egg that's still in the air.
fn Season.ending_due(self) -> Ending? {
  claim (result is not none) == @prospect().should_end()
  claim if result is some(ending) { is_earned(ending, @clutch) }

  if @falls.any(fall => fall.what is :egg(_)) { return none }
  if @clutch.lying.is_empty() {
    if @day() <= last_laying_day and @clutch.broken < eggs.places.size { return none }
    return if @clutch.broken == 0 { :no_eggs } else { :eggs_lost }
  }

  if @day() >= hatching_day { :hatched(@clutch.lying.size) } else { none }
}

// A spring is won just if it ends with an egg in the nest, and then each of those hatches.
spec fn is_earned(ending: Ending, clutch: Clutch) -> Bool {
  match ending {
    :hatched(chicks) => chicks == clutch.lying.size and chicks > 0
    :no_eggs => clutch.lying.is_empty() and clutch.broken == 0
    :eggs_lost => clutch.lying.is_empty() and clutch.broken > 0
  }
}
