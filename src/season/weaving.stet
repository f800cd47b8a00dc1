// The offer of a peanut, and the job of weaving that a crow does for it.
part of season

const peanut_supply = 3

pub table OfferRefusal | message: Str {
  nothing_to_weave     | "That has nothing to weave. It has to rest or lean on a peg or a piece."
  no_peanut            | "You have no peanuts left."
}

// Offers a peanut for weaving this piece, in place of any other, or withdraws the offer if it's
// already for this one.
pub fn Season.toggle_offer(edit self, piece: Size) {
  spec is_withdrawn = old @offer == piece
  claim succeeds == (is_withdrawn or ((old @site.pieces).can_weave(piece) and old @peanuts > 0))
  claim if succeeds {
    if is_withdrawn { @offer is none } else { @offer == piece }
  }

  claim if fails { identical(self, old self) }
  claim @site.pieces.all == old @site.pieces.all
  claim @prospect() == (old self).prospect()

  if @offer == piece { return @end_offer() }
  if not @site.pieces.can_weave(piece) { fail OfferRefusal.nothing_to_weave }
  if @peanuts == 0 { fail OfferRefusal.no_peanut }
  @offer = piece
  if @weaver() is some(at) { @crows[at].hire() }
}

// Returns the position of the crow that has taken the offer.
fn Season.weaver(self) -> Size? { @crows.find_where(crow => crow.is_hired()) }

fn Season.end_offer(edit self) {
  @offer = none
  at = @weaver() else return
  @crows[at].dismiss()
  if @crows[at].bird is :hen { @put_egg_first_after_job() }
}

// Ends the offer if its piece has fallen or has nothing left to weave, and returns that piece.
fn Season.let_offer_lapse(edit self) -> Size? {
  piece = try @offer
  if @site.pieces.can_weave(piece) { return none }
  @end_offer()
  piece
}

// Whether an earlier offer still stands if there's something to weave, and has lapsed if not.
spec fn Season.follows_offer(self, earlier: Size?, news: [News]) -> Bool {
  piece = earlier else return @offer is none
  if @structure().can_weave(piece) {
    @offer == piece
  } else {
    @offer is none and news.has(:lapsed(piece))
  }
}

// Returns the crow that would take an offer now.
fn Season.taker(self) -> Bird? {
  claim every bird: Bird { (result == bird) == @should_hire(bird) }

  (hen, mate) = (@crows[Int(Bird.hen)], @crows[Int(Bird.cock)])
  if hen.is_laying() {
    return if @site.pieces.carried_by(:cock) is none { :cock } else { none }
  }

  if hen.at.distance(wall.heart) <= mate.at.distance(wall.heart) { :hen } else { :cock }
}

// Whether an offer that's waiting for a crow should go to this one.
spec fn Season.should_hire(self, bird: Bird) -> Bool {
  (hen, mate) = (@crows[0], @crows[1])
  if @is_hen_laying() {
    bird == :cock and every piece in @site.pieces.all { piece.place != :beak(:cock) }
  } else {
    (bird == :hen) == (flight_of(hen) <= flight_of(mate))
  }
}

// The middle of the cup is at dot (44, 20), and a crow flies diagonally as fast as it does
// straight.
spec fn flight_of(crow: Crow) -> Int { max((crow.at.x - 44).abs(), (crow.at.y - 20).abs()) }

// Hires a crow, if an offer is waiting for one. Returns the news of any piece that was in its beak.
fn Season.let_crow_take_job(edit self) -> News? {
  spec was = old self
  spec is_waiting = was.offer is not none and every crow in was.crows { not crow.is_hired() }
  claim @offer == was.offer and @shunned_until == was.shunned_until
  claim @prospect() == Prospect { ..was.prospect(), standing: @structure() }
  claim was.structure().is_part_of(@structure())
  claim result is some(:kept(_, _)) or @structure() == was.structure()

  // Just the right crow is hired, with its beak empty, and its mate carries on.
  claim if not is_waiting { identical(self, was) and result is none }
  claim @crows.size == was.crows.size and every at, crow in was.crows {
    if is_waiting and was.should_hire(crow.bird) {
      @crows[at] == Crow { ..crow, errand: :hired(0) }
        and every piece in @site.pieces.all { piece.place != :beak(crow.bird) }
    } else {
      @crows[at] == crow
    }
  }

  // Only that crow's piece moves. It falls, straight down, only if no try has held.
  claim every at, piece in was.site.pieces.all {
    @site.pieces.all[at] == piece
      or result is some(:kept(_, moved) | :let_go(_, moved)) and moved == at
  }

  claim if result is some(news) {
    news is :kept(bird, piece) | :let_go(bird, piece)
      and was.should_hire(bird)
      and was.site.pieces.all.get(piece)?.place == :beak(bird)
      and @site.pieces.is_built_in(piece) == (news is :kept(_, _))
  }

  claim if result is some(:let_go(bird, piece)) {
    @site.pieces.all[piece].place is :street(spot)
      and spot == was.crows[Int(bird)].at.x.floor_div(2).clamp(0, 79)
      and every pose in was.crows[Int(bird)].tried() { was.site.hold_at(piece, pose) <= 0 }
  }

  if @offer is none or @weaver() is not none { return none }
  bird = try @taker()
  emptied = @crows[Int(bird)].empty_beak(edit @site)
  @crows[Int(bird)].hire()

  outcome = try emptied
  if @start_fall_unless_kept(outcome) {
    :let_go(bird, outcome.piece)
  } else {
    :kept(bird, outcome.piece)
  }
}

// Gives the crow that has taken the offer its turn. Returns the news if it finishes.
fn Season.let_crow_weave(edit self) -> News? {
  spec was = old self
  claim @site.pieces.all == was.site.pieces.all
  claim @prospect() == Prospect { ..was.prospect(), standing: was.structure_if(result is not none) }
  claim if result is some(news) {
    news is :woven(bird, piece, hold)
      and was.is_about_to_weave(bird, piece, hold)
      and @offer is none
      and @peanuts == was.peanuts - 1
  } else {
    @offer == was.offer and @peanuts == was.peanuts
  }

  piece = try @offer
  at = try @weaver()
  mate = @crows[1 - at]
  if not @crows[at].weave_at(@site.pieces.body(piece), mate) { return none }

  @end_offer()
  @site.weave(piece)
  @peanuts -= 1
  :woven(@crows[at].bird, piece, @site.pieces.hold(piece))
}

// Whether this crow has one tick of work left on the offered piece, which weaving gives this hold.
spec fn Season.is_about_to_weave(self, bird: Bird, piece: Size, hold: Int) -> Bool {
  @offer == piece
    and (any crow in @crows {
      crow.bird == bird and crow.errand is :weaving(worked) and worked >= 19
    })
    and if @structure().has(piece) { is_hold_of(@structure().woven(piece).joints, piece, hold) }
}

spec fn Season.structure_if(self, is_offer_met: Bool) -> Structure {
  if is_offer_met and @offer is some(piece) { @structure().woven(piece) } else { @structure() }
}

spec fn has_woven(news: [News]) -> Bool {
  any each in news { each is :woven(_, _, _) }
}

spec fn has_let_go(news: [News]) -> Bool {
  any each in news { each is :let_go(_, _) }
}
