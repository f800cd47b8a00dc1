// When the hen lays.
part of season

pub const first_laying_day = 6
pub const last_laying_day = 12

// Which comes first, if the hen could lay while she's after a piece.
//
// Ordinarily it's her trip. That ends in her own turn, so `lay_if_ready` finds her idle at the end
// of the same tick, and sends her to lay then. But a job ends before her turn, which could start a
// new trip before `lay_if_ready` looks, and a job and a trip together can use up the egg's day. So
// from the end of a job until she has her next piece, the egg comes first.
type Priority = trip_first | egg_first

pub fn Season.is_laying_over(self) -> Bool {
  @day() > last_laying_day or @clutch.lying.size + @clutch.broken >= eggs.places.size
}

fn Season.is_egg_due(self) -> Bool {
  first_laying_day <= @day() <= last_laying_day and @last_egg_day < @day()
}

// The hen lays one egg a day at most, between her trips. Returns true as she does.
fn Season.lay_if_ready(edit self) -> Bool {
  claim @clutch.lying.size == old @clutch.lying.size + if result { 1 } else { 0 }
  claim @clutch.broken == old @clutch.broken
  claim if result {
    6 <= day_at(@ticks) <= 12
      and old @clutch.lying.size + @clutch.broken < 4
      and old @last_egg_day < @last_egg_day
      and @last_egg_day == day_at(@ticks)
  }

  // Once her egg is in the nest, she can take a job.
  claim if result { not @is_hen_laying() }

  if not @is_egg_due() { return false }

  edit hen = @crows[Int(Bird.hen)]
  if hen.is_idle() and @clutch.next_place(@site) is not none { hen.go_and_sit() }
  if not (hen.has_sat() and @clutch.lay(@site)) { return false }
  @last_egg_day = @day()
  true
}

fn Season.put_egg_first_after_job(edit self) { @hens_priority = :egg_first }

// While the egg comes first, this sends the hen to lay if she can. It has to run before her turn.
fn Season.turn_hen_back_to_lay(edit self) {
  errand = @crows[Int(Bird.hen)].errand
  if errand is :carrying { @hens_priority = :trip_first }
  if @hens_priority is :egg_first
      and errand is :resting(_) | :searching(_) | :fetching(_)
      and @is_egg_due()
      and @clutch.next_place(@site) is not none {
    @crows[Int(Bird.hen)].go_and_sit()
  }
}

spec fn Season.hens_errand(self) -> crow.Errand? { @crows.get(0)?.errand }

// Whether she has a job, or is back from one.
spec fn Season.has_hen_had_job(self) -> Bool {
  @hens_priority is :egg_first or @hens_errand() is some(:hired(_) | :weaving(_))
}

spec fn Season.could_hen_lay(self) -> Bool {
  6 <= day_at(@ticks) <= 12
    and @last_egg_day < day_at(@ticks)
    and @clutch.next_place(@site) is not none
}

// She's laying from when she sets off for the nest, until she has no more time to sit.
spec fn Season.is_hen_laying(self) -> Bool { @hens_errand() is some(:sitting(ticks)) and ticks > 0 }
