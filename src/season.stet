// The state of one spring, and what's always true of it. Each topic of its rules is a part in
// season/, and `tick` runs them in order.
part season/tick, season/clock, season/moves, season/building, season/weaving, season/laying
part season/gusts, season/falls, season/forecast, proofs/season

import random { Rng }
import ./calendar { day_at, gust_at, last_gust_on }
import ./crow { Crow, Outcome }
import ./eggs { Clutch }
import ./nest { Nest, within_street }
import ./pieces { Bird, Piece, Spot }
import ./prospect { Prospect }
import ./shape { Kind, Pose }
import ./street { Street }
import ./structure { Structure }
import ./support { Cell, is_hold_of, weaves_nothing_new }
import ./wall
import ./wind { Gale, Gust }

pub type News =
  | kept(Bird, piece: Size)
  | dropped(Bird, piece: Size)
  | let_go(Bird, piece: Size)
  | gusted(Gust, pieces: Int, eggs: Int)
  | unpegged(pieces: Int, eggs: Int)
  | laid
  | woven(Bird, piece: Size, hold: Int)
  | lapsed(piece: Size)

pub type Season {
  pub readonly site: Nest,
  pub readonly is_hard: Bool,
  pub readonly gales: List<Gale>,
  pub readonly street: Street = Street {},
  pub readonly crows: List<Crow>,
  pub readonly clutch: Clutch,
  pub readonly ticks: Int = 0,
  pub readonly falls: List<Fall> = [],
  // The latest gust, and the tick at which it struck.
  pub readonly gust: (Gust, Int)? = none,
  pub readonly ending: Ending? = none,
  pub readonly peanuts: Int = peanut_supply,
  // The piece that a peanut is offered for. That peanut stays in the bag until it's been earned.
  pub readonly offer: Size? = none,
  last_egg_day: Int = 0,
  hens_priority: Priority = :trip_first,
  shunned_until: Map<Size, Int> = Map(),
  rng: Rng,
}
  // No egg is ever left in mid-air.
  claim every place in @clutch.lying { @site.pieces.structure().bears(place) }
  // There's a peanut to pay for any offer.
  claim 0 <= @peanuts <= 3 and (@offer is none or @peanuts > 0)
  // Each crow has a beak of its own.
  claim every at, crow in @crows { Int(crow.bird) == at }
  claim every method { @is_hard == old @is_hard and @gales == old @gales }
  // No piece vanishes, or turns into something else.
  claim every method {
    @site.pieces.all.size >= old @site.pieces.all.size
      and every at, piece in old @site.pieces.all { @site.pieces.all[at].kind == piece.kind }
  }
  // No piece is doubled, since only the player adds one.
  claim every method except [leave] { @site.pieces.all.size == old @site.pieces.all.size }
  // Each egg that's been laid is either in the nest or broken.
  claim every method except [tick, lay_if_ready] {
    @clutch.lying.size + @clutch.broken == old @clutch.lying.size + old @clutch.broken
  }
  // Only the player moves a peg.
  claim every method except [fix_peg, pull_peg] { @site.pegs == old @site.pegs }
  // Only the crows' turn puts a piece in the nest, or moves one within it.
  claim every method except [tick, let_crow_take_job, let_crows_act] {
    every at, piece in @site.pieces.all {
      if piece.place is :nest(_) { (old @site.pieces.all).get(at) == piece }
    }
  }
  // Only a crow's work weaves a joint, or costs a peanut.
  claim every method except [tick, let_crow_weave] {
    @peanuts == old @peanuts and weaves_nothing_new(old @site.pieces.joints, @site.pieces.joints)
  }
  // However the hen's job ends, she's back from it until she has a piece.
  claim every method {
    if (old self).has_hen_had_job() { @has_hen_had_job() or (old self).hens_errand() == :carrying }
  }
  claim every method except [tick, let_crows_act, turn_hen_back_to_lay] {
    @has_hen_had_job() or not (old self).has_hen_had_job()
  }
  // Only her own turn sends her for a piece.
  claim every method except [tick, let_crows_act] {
    if @hens_errand() is some(:fetching(_) | :carrying) {
      @hens_errand() == (old self).hens_errand()
    }
  }

spec fn Season.structure(self) -> Structure { @site.pieces.structure() }

spec fn Season.prospect(self) -> Prospect {
  Prospect {
    gales: @gales,
    ticks: @ticks,
    standing: @structure(),
    lying: @clutch.lying,
    broken: @clutch.broken,
    falling: eggs_in(@falls),
    is_over: @ending is not none,
  }
}

pub fn Season.new(seed: Int, is_hard: Bool = false) -> Season {
  claim result.gales.map(gale => (gale.day, gale.peak.force)) == calendar.all_gales(is_hard)
  claim result.is_hard == is_hard and result.peanuts == 3 and result.offer is none

  var rng = random.new(seed)
  site = Nest(wall.awkward_ledge(edit rng))
  gales = wind.pick_gales(is_hard, edit rng)
  crows = Bird.all.map(bird => Crow(bird))
  Season { site, is_hard, gales, crows, clutch: Clutch.new(), rng }
}
