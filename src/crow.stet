// One crow's round: look for a piece, fetch it, try it in several positions, and keep it or drop
// it. For a peanut, it breaks off to weave.
import random { Rng }
import ./instinct
import ./nest { Nest, within_street }
import ./pieces { Bird, Spot, street_length }
import ./shape { Body, Dot, Kind, Pose }
import ./street { ground_row }
import ./support
import ./wall

// These are in dots, and in ticks of the season's clock.
const speed = 3
const sight = 44
const search_height = 52
const ticks_per_try = 5
const ticks_to_lay = 12
const ticks_to_weave = 20
const waiting_place = Dot { x: 84, y: 28 }
const seat = wall.heart.moved(-6, 6)

// A crow that's `hired` to weave is on its way, or is waiting for its mate. `worked` is how many
// ticks of that job it has done.
pub type Errand =
  | resting(ticks: Int)
  | searching(goal: Dot)
  | fetching(piece: Size)
  | carrying
  | trying(poses: List<Pose>, ticks: Int)
  | sitting(ticks: Int)
  | hired(worked: Int)
  | weaving(worked: Int)

// `at` is where its beak is, and `facing` is 1 for east and -1 for west.
pub data Crow { bird: Bird, at: Dot, facing: Int = -1, errand: Errand }

// How a crow finished with a piece.
pub data Outcome { bird: Bird, piece: Size, last_pose: Pose }

// The hen watches from the street lamp, and her mate from the tree.
pub table perch(bird: Bird) -> Dot {
  :hen  => Dot { x: 116, y: 34 }
  :cock => Dot { x: 138, y: 22 }
}

pub fn Crow.new(bird: Bird) -> Crow { Crow { bird, at: perch(bird), errand: :resting(10) } }

pub fn on_the_ground(spot: Spot) -> Dot { Dot { x: spot * 2, y: ground_row * 4 } }

// How a piece hangs from a beak.
pub fn carried(kind: Kind, beak: Dot) -> Pose {
  match kind {
    :hanger => Pose { from: beak, to: beak.moved(0, 10) }
    :twig => Pose { from: beak.moved(-4, 7), to: beak.moved(4, -6) }
    :string => Pose { from: beak, to: beak.moved(-3, 13) }
  }
}

// Returns the positions that it has tried so far, ending with the one that it's trying now.
pub fn Crow.tried(self) -> List<Pose> {
  :trying(poses, ticks) = @errand else return []
  copy poses[..ticks / ticks_per_try + 1]
}

pub fn Crow.is_idle(self) -> Bool { @errand is :resting(_) | :searching(_) }

pub fn Crow.is_at_nest(self) -> Bool { @errand is :trying(_, _) | :sitting(_) | :weaving(_) }

pub fn Crow.go_and_sit(edit self) { @errand = :sitting(ticks_to_lay) }

pub fn Crow.has_sat(self) -> Bool { @errand == :sitting(0) }

// Her egg comes in the tick that she has sat, though she doesn't get up until the next.
pub fn Crow.is_laying(self) -> Bool { @errand is :sitting(ticks) and ticks > 0 }

pub fn Crow.is_hired(self) -> Bool { @errand is :hired(_) | :weaving(_) }

// If it already has the job, its work starts again.
pub fn Crow.hire(edit self) { @errand = :hired(0) }

pub fn Crow.dismiss(edit self) { @start_search() }

// Returns true once it's there.
fn Crow.fly_to(edit self, goal: Dot) -> Bool {
  distance = @at.distance(goal)
  if goal.x != @at.x { @facing = (goal.x - @at.x).sign() }
  @at = if distance <= speed { goal } else { @at.toward(goal, speed, distance) }
  @at == goal
}

// Sets off toward the far end of the street.
fn Crow.start_search(edit self) {
  @errand = :searching(Dot { x: if @at.x > street_length { 20 } else { 140 }, y: search_height })
}

// The nearer a piece is, the likelier it is to catch a crow's eye.
fn Crow.notice(self, findable: [(Size, Spot)], edit rng: Rng) -> Size? {
  weights = findable.map(((_, spot)) => {
    distance = @at.distance(on_the_ground(spot))
    if distance <= sight { 1.0 / F64(distance + 1).powi(2) } else { 0.0 }
  })

  findable[try rng.weighted(weights)].0
}

// Takes one tick's turn. `findable` has the pieces in the street that it may go for. There's
// room for one crow to work at the nest, so it hovers nearby while its mate is there.
pub fn Crow.act(
  edit self,
  edit site: Nest,
  findable: [(Size, Spot)],
  is_nest_busy: Bool,
  edit rng: Rng,
) -> Outcome? {
  spec before = old site.pieces
  claim @bird == old @bird and site.pieces.all.size == before.all.size
  claim before.structure().is_part_of(site.pieces.structure())
  claim support.weaves_nothing_new(before.joints, site.pieces.joints)

  // It moves a piece only from the street to its beak, or from there as it finishes with it.
  claim every at, piece in before.all {
    if result is some(outcome) and outcome.piece == at {
      piece.place == :beak(@bird) and site.pieces.all[at].place is not :beak(_)
    } else {
      site.pieces.all[at] == piece
        or (piece.place is :street(_) and site.pieces.all[at].place == :beak(@bird))
    }
  }

  claim if result is some(outcome) {
    outcome.bird == @bird and outcome.piece < site.pieces.all.size
  }

  claim (result is some(outcome) and site.pieces.is_built_in(outcome.piece))
    or site.pieces.structure() == before.structure()

  // It chooses among just the positions that it's been seen to try.
  claim if result is some(outcome) {
    match site.pieces.all[outcome.piece].place {
      :nest(kept) => (old self).tried().has(kept) and every pose in (old self).tried() {
        (old site).hold_at(outcome.piece, pose) <= (old site).hold_at(outcome.piece, kept)
      }
      else => every pose in (old self).tried() { (old site).hold_at(outcome.piece, pose) <= 0 }
    }
  }

  match copy @errand {
    :resting(ticks) => if @fly_to(perch(@bird)) {
      if ticks > 0 { @errand = :resting(ticks - 1) } else { @start_search() }
    }
    :searching(goal) => if @notice(findable, edit rng) is some(piece) {
      @errand = :fetching(piece)
    } else if @fly_to(goal) {
      @errand = :resting(if findable.is_empty() { rng.between(15, 45) } else { 0 })
    }
    :fetching(piece) => @fetch(edit site, piece, findable)
    :carrying => if is_nest_busy {
      _ = @fly_to(waiting_place)
    } else if @fly_to(wall.heart) {
      @errand = :trying(instinct.positions_to_try(site, @load(site), edit rng), 0)
    }
    :trying(poses, ticks) => return @work(edit site, poses, ticks)
    :sitting(ticks) => if @fly_to(seat) {
      if ticks > 0 { @errand = :sitting(ticks - 1) } else { @start_search() }
    }
    :hired(_) | :weaving(_) => {}  // It has had its turn, in `weave_at`.
  }

  none
}

fn Crow.load(self, site: Nest) -> Size {
  site.pieces.carried_by(@bird) else panic("only a crow takes a piece out of its beak")
}

fn Crow.fetch(edit self, edit site: Nest, piece: Size, findable: [(Size, Spot)]) {
  (_, spot) = findable.first_where(((each, _)) => each == piece) else return @start_search()
  if not @fly_to(on_the_ground(spot)) { return }

  site.pick_up(piece, @bird)
  @errand = :carrying
}

fn Crow.work(edit self, edit site: Nest, poses: [Pose], ticks: Int) -> Outcome? {
  pose = poses[ticks / ticks_per_try]
  if ticks + 1 < poses.size * ticks_per_try {
    // It leans in from the cup's side, so that it doesn't hide the piece.
    _ = @fly_to(pose.middle().toward(wall.heart.moved(0, -8), 2, 3))
    @facing = if pose.middle().x < wall.heart.x { -1 } else { 1 }
    @errand = :trying(poses, ticks + 1)
    return none
  }

  piece = @load(site)
  site.keep_best(piece, poses, within_street(pose.middle().cell().column))
  @start_search()
  Outcome { bird: @bird, piece, last_pose: pose }
}

// Is done with any piece that's in its beak, at once. It never throws away a position that holds,
// so it keeps the best that it has tried so far. With none, the piece falls straight down.
pub fn Crow.empty_beak(self, edit site: Nest) -> Outcome? {
  spec before = old site.pieces
  claim result?.piece == before.carried_by(@bird)
  claim if result is none { identical(site, old site) }
  claim site.pegs == old site.pegs and site.pieces.all.size == before.all.size
  claim before.structure().is_part_of(site.pieces.structure())
  claim support.weaves_nothing_new(before.joints, site.pieces.joints)
  claim every at, piece in before.all {
    site.pieces.all[at].kind == piece.kind and (result?.piece == at or site.pieces.all[at] == piece)
  }

  claim if result is some(outcome) {
    match site.pieces.all[outcome.piece].place {
      :nest(kept) => @tried().has(kept) and every pose in @tried() {
        (old site).hold_at(outcome.piece, pose) <= (old site).hold_at(outcome.piece, kept)
      }
      :street(spot) => spot == @at.x.floor_div(2).clamp(0, 79)
        and site.pieces.structure() == before.structure()
        and every pose in @tried() { (old site).hold_at(outcome.piece, pose) <= 0 }
      :beak(_) => false
    }
  }

  piece = try site.pieces.carried_by(@bird)
  last_pose = @tried().last() else carried(site.pieces.all[piece].kind, @at)
  site.keep_best(piece, @tried(), within_street(@at.cell().column))
  Outcome { bird: @bird, piece, last_pose }
}

// Takes a hired crow's turn at the piece that has this body. Returns true as it finishes.
pub fn Crow.weave_at(edit self, body: Body, mate: Crow) -> Bool {
  claim @bird == old @bird
  claim if result { old @errand is :weaving(worked) and worked + 1 >= 20 }

  // It works from the cup's side, so that it doesn't hide the piece.
  spot = body.dots.min_by(dot => dot.distance(wall.heart)) else panic("a piece has dots")
  above = spot.moved(0, -3)
  match copy @errand {
    :hired(worked) => if mate.is_at_nest() {
      _ = @fly_to(waiting_place)
    } else if @fly_to(above) {
      @errand = :weaving(worked)
    }
    // The hen doesn't wait to lay, so he makes way when she gets there.
    :weaving(worked) if mate.is_at_nest() and mate.at == seat => @errand = :hired(worked)
    :weaving(worked) if worked + 1 >= ticks_to_weave => return true
    :weaving(worked) => {
      @at = if worked % 4 < 2 { spot } else { above }
      @facing = if spot.x < wall.heart.x { -1 } else { 1 }
      @errand = :weaving(worked + 1)
    }
    else => panic("only a hired crow weaves")
  }

  false
}
