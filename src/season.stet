// One spring, a tick at a time: the calendar, the crows, the wind and the player's few moves.
part season/clock, season/moves, season/building, season/weaving, season/laying
part season/gusts, season/falls, season/forecast
part proofs/season

import random { Rng }
import ./calendar { day_at, gust_at, last_gust_on }
import ./crow { Crow, Outcome }
import ./eggs { Clutch }
import ./nest { Nest, within_street }
import ./pieces { Bird, Piece, Spot }
import ./prospect { Prospect }
import ./shape { Kind, Pose }
import ./street { Street }
import ./structure { Structure }
import ./support { Cell, is_hold_of, weaves_nothing_new }
import ./wall
import ./wind { Gale, Gust }

pub type News =
  | kept(Bird, piece: Size)
  | dropped(Bird, piece: Size)
  | let_go(Bird, piece: Size)
  | gusted(Gust, pieces: Int, eggs: Int)
  | unpegged(pieces: Int, eggs: Int)
  | laid
  | woven(Bird, piece: Size, hold: Int)
  | lapsed(piece: Size)

pub type Season {
  pub readonly site: Nest,
  pub readonly is_hard: Bool,
  pub readonly gales: List<Gale>,
  pub readonly street: Street = Street {},
  pub readonly crows: List<Crow>,
  pub readonly clutch: Clutch,
  pub readonly ticks: Int = 0,
  pub readonly falls: List<Fall> = [],
  // The latest gust, and the tick at which it struck.
  pub readonly gust: (Gust, Int)? = none,
  pub readonly ending: Ending? = none,
  pub readonly peanuts: Int = peanut_supply,
  // The piece that a peanut is offered for. That peanut stays in the bag until it's been earned.
  pub readonly offer: Size? = none,
  last_egg_day: Int = 0,
  hens_priority: Priority = :trip_first,
  shunned_until: Map<Size, Int> = Map(),
  rng: Rng,
}
  // No egg is ever left in mid-air.
  claim every place in @clutch.lying { @site.pieces.structure().bears(place) }
  // There's a peanut to pay for any offer.
  claim 0 <= @peanuts <= 3 and (@offer is none or @peanuts > 0)
  // Each crow has a beak of its own.
  claim every at, crow in @crows { Int(crow.bird) == at }
  claim every method { @is_hard == old @is_hard and @gales == old @gales }
  // No piece vanishes, or turns into something else.
  claim every method {
    @site.pieces.all.size >= old @site.pieces.all.size
      and every at, piece in old @site.pieces.all { @site.pieces.all[at].kind == piece.kind }
  }
  // No piece is doubled, since only the player adds one.
  claim every method except [leave] { @site.pieces.all.size == old @site.pieces.all.size }
  // Each egg that's been laid is either in the nest or broken.
  claim every method except [tick, lay_if_ready] {
    @clutch.lying.size + @clutch.broken == old @clutch.lying.size + old @clutch.broken
  }
  // Only the player moves a peg.
  claim every method except [fix_peg, pull_peg] { @site.pegs == old @site.pegs }
  // Only the crows' turn puts a piece in the nest, or moves one within it.
  claim every method except [tick, let_crow_take_job, let_crows_act] {
    every at, piece in @site.pieces.all {
      if piece.place is :nest(_) { (old @site.pieces.all).get(at) == piece }
    }
  }
  // Only a crow's work weaves a joint, or costs a peanut.
  claim every method except [tick, let_crow_weave] {
    @peanuts == old @peanuts and weaves_nothing_new(old @site.pieces.joints, @site.pieces.joints)
  }
  // However the hen's job ends, she's back from it until she has a piece.
  claim every method {
    if (old self).has_hen_had_job() { @has_hen_had_job() or (old self).hens_errand() == :carrying }
  }
  claim every method except [tick, let_crows_act, turn_hen_back_to_lay] {
    @has_hen_had_job() or not (old self).has_hen_had_job()
  }
  // Only her own turn sends her for a piece.
  claim every method except [tick, let_crows_act] {
    if @hens_errand() is some(:fetching(_) | :carrying) {
      @hens_errand() == (old self).hens_errand()
    }
  }

spec fn Season.structure(self) -> Structure { @site.pieces.structure() }

spec fn Season.prospect(self) -> Prospect {
  Prospect {
    gales: @gales,
    ticks: @ticks,
    standing: @structure(),
    lying: @clutch.lying,
    broken: @clutch.broken,
    falling: eggs_in(@falls),
    is_over: @ending is not none,
  }
}

pub fn Season.new(seed: Int, is_hard: Bool = false) -> Season {
  claim result.gales.map(gale => (gale.day, gale.peak.force)) == calendar.all_gales(is_hard)
  claim result.is_hard == is_hard and result.peanuts == 3 and result.offer is none

  var rng = random.new(seed)
  site = Nest(wall.awkward_ledge(edit rng))
  gales = wind.forecast(is_hard, edit rng)
  crows = Bird.all.map(bird => Crow(bird))
  Season { site, is_hard, gales, crows, clutch: Clutch.new(), rng }
}

// Moves everything on by one tick, and returns what happened.
pub fn Season.tick(edit self) -> List<News> {
  spec was = old self
  claim is_built_by_crows(was.site.pieces.all, @site.pieces.all, result)

  // The crows may weave the offered piece and add to the nest, and then any gust that's due does
  // what a gust does. Nothing else happens to it.
  claim if was.ending is none {
    @ticks == was.ticks + 1 and any built: Structure {
      was.structure_if(has_woven(result)).is_part_of(built)
        and (has_kept(result) or built == was.structure_if(has_woven(result)))
        and @structure() == built.after_any(gust_at(@gales, @ticks))
    }
  }

  // Only a crow that finishes its work weaves, and just that costs a peanut.
  claim weaves_nothing_new(was.structure_if(has_woven(result)).joints, @site.pieces.joints)
  claim @peanuts == was.peanuts - if has_woven(result) { 1 } else { 0 }
  claim every each in result {
    if each is :woven(bird, piece, hold) { was.is_about_to_weave(bird, piece, hold) }
  }

  // A crow lets go only of what it had, and only for an offer, and that costs no peanut.
  claim every each in result {
    if each is :let_go(bird, piece) {
      was.offer is not none
        and was.site.pieces.all.get(piece)?.place == :beak(bird)
        and @peanuts == was.peanuts
    }
  }

  // An offer stands until it's met, or there's news that it has lapsed.
  claim if was.ending is none {
    if has_woven(result) { @offer is none } else { @follows_offer(was.offer, result) }
  }

  // Whatever the crows do, a piece stays unless a gust pulls harder than part of its chain is held.
  claim every (piece, body) in was.structure().bodies {
    @structure().bodies.has((piece, body))
      or (gust_at(@gales, @ticks) is some(gust)
        and not was.structure().has_firm_chain(piece, gust.force))
  }

  // An egg stays for as long as there's a piece under it.
  claim every place in was.clutch.lying { @clutch.lying.has(place) == @structure().bears(place) }

  // Unless a piece is kept or an egg is laid, the spring goes just as the forecast expects, or
  // after a weave, as the preview does.
  claim has_kept(result)
    or result.has(:laid)
    or @prospect()
      == Prospect { ..was.prospect(), standing: was.structure_if(has_woven(result)) }.next()

  // The news of those is true.
  claim had_what_they_kept(was.site.pieces.all, result)

  claim @clutch.lying.size + @clutch.broken
    == was.clutch.lying.size + was.clutch.broken + if result.has(:laid) { 1 } else { 0 }
  claim if result.has(:laid) { 6 <= day_at(@ticks) <= 12 and was.prospect().can_lay() }

  // The spring ends just when and how it should, and then time stops.
  claim if was.ending is none { (@ending is not none) == @prospect().should_end() }
  claim if was.ending is none and @ending is some(ending) { is_earned(ending, @clutch) }
  claim if was.ending is not none { identical(self, was) and result.is_empty() }

  if @ending is not none { return [] }

  @advance_clock()
  @street.prowl(@litter().map(((_, spot)) => spot), edit @rng)
  emptied = @let_crow_take_job()
  weave = @let_crow_weave()
  spec woven = was.structure_if(weave is not none)
  var news = @let_crows_act()
  if emptied is some(how) { news.push(how) }
  if weave is some(done) { news.push(done) }
  spec built = @structure()

  // A crow that has only just taken the job can't finish it, so a weave comes before any new piece.
  prove woven.is_part_of(built) and (has_kept(news) or built == woven)
  prove has_woven(news) == (weave is not none)
  if @gust_due() is some(gust) {
    proof {
      if was.offer is some(piece) {
        structure.weaving_keeps_chains_firm(was.structure(), piece, gust.force)
      }

      structure.a_gust_spares_firm_chains(woven, built, gust)
    }

    news.push(@blow(gust))
  }

  // A gust only takes pieces away, and its news is of no crow.
  prove had_what_they_kept(was.site.pieces.all, news) and not news.has(:laid)
  prove is_built_by_crows(was.site.pieces.all, @site.pieces.all, news)
  prove every place in was.clutch.lying { @clutch.lying.has(place) == @structure().bears(place) }
  if @let_offer_lapse() is some(piece) { news.push(:lapsed(piece)) }
  if @lay_if_ready() { news.push(:laid) }
  @ending = @ending_due()

  // Time stops at the end, and mustn't leave a piece in mid-air.
  if @ending is not none { @falls.clear() }
  news
}
