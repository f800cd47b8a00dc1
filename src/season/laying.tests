test "the hen lays an egg a day on days 6 to 12, four at most, and they hatch on day 20" {
  (ready, expected): (Int, List<Int>) =
    each((4, [6, 7, 8, 9]), (9, [9, 10, 11, 12]), (11, [11, 12]), (12, [12]))
  var season = ready_on(ready), laid = List<Int>()
  while season.ending is none {
    if season.tick().has(:laid) { laid.push(season.day()) }
  }

  expect laid == expected
  expect season.ending == :hatched(expected.size) and season.ticks == 19 * 120
}

type JobEnd = woven | withdrawn | lapsed

// Offers a peanut for this piece, and ends the job in this way if it lasts for this many ticks.
// Returns false if the hen didn't have the job.
fn Season.see_hens_job_out(edit self, piece: Size, end: JobEnd, ticks: Int) -> Bool {
  @toggle_offer(piece) catch _ { panic("the offer was refused") }
  _ = @tick()
  if @hired() != [:hen] { return false }
  for _ in 0..ticks {
    if @offer is not none { _ = @tick() }
  }

  if @offer is none or @ending is not none { return true }
  match end {
    :woven => while @offer is not none and @ending is none { _ = @tick() }
    :withdrawn => @toggle_offer(piece) catch _ { panic("it can always be withdrawn") }
    :lapsed => self = without(self, piece)
  }

  true
}

// Whether the hen could go and lay at this tick, with the nest as it is.
fn Season.could_lay_at(self, ticks: Int) -> Bool {
  day = ticks / 120 + 1
  6 <= day <= 12 and @last_egg_day != day and @clutch.next_place(@site) is not none
}

test "however and whenever her job ends, the hen doesn't fetch a piece while she could lay" {
  set_time_limit(120s)
  seed = each(0..4)
  var season = stocked(seed, is_hard: seed % 2 == 0), rng = random.new(seed)
  var laid_after = Set<JobEnd>(), has_fetched = false
  while season.day() <= 12 {
    _ = season.tick()
    if season.day() < 5 or rng.below(4) != 0 { continue }

    // Each job is done in a copy, which is watched until she has her next piece.
    var later = copy season
    piece = rng.choice(later.site.pieces.weavable()) else continue
    end = JobEnd.all[rng.below(3)]
    if not later.see_hens_job_out(piece, end, rng.below(25)) { continue }

    var could_lay = later.could_lay_at(later.ticks)
    for _ in 0..120 {
      is_fetching = later.crows[0].errand is :fetching(_) | :carrying
      expect not (is_fetching and could_lay)
      if is_fetching { has_fetched = true }
      if later.crows[0].errand is :carrying { break }

      could_lay = later.could_lay_at(later.ticks + 1)
      if later.tick().has(:laid) { laid_after.add(end) }
      if could_lay { expect later.crows[0].errand is :sitting(_) }
    }
  }

  expect laid_after.size == 3 and has_fetched
}

test "the hen is passed over for a job only from when she sets off until her egg is in the nest" {
  set_time_limit(120s)
  var season = stocked(each(0..4)), eggs = 0
  while season.day() <= 12 {
    has_laid = season.tick().has(:laid)
    (hen, mate) = (season.crows[0], season.crows[1])
    if hen.errand is not :sitting(_) { continue }

    var later = copy season
    later.toggle_offer(later.site.pieces.weavable()[0])
    _ = later.tick()
    expected: List<Bird> = if has_laid {
      [if hen.at.distance(wall.heart) <= mate.at.distance(wall.heart) { :hen } else { :cock }]
    } else if season.site.pieces.carried_by(:cock) is none {
      [:cock]
    } else {
      []
    }

    expect later.hired() == expected
    if has_laid { eggs += 1 }
  }

  expect eggs > 0
}
