// The state of the interface, and what each of the player's moves does to it.
import ./messages { Messages }
import ./season { News, Season }
import ./shape { Kind }
import ./support { Cell }
import ./wall
import ./words

const fast_ticks_per_beat = 4

pub type Seed = Int where 0 <= it <= 999_999_999

pub data App {
  seed: Seed,
  spring: Season,
  // Tenths of a second of play in this spring, which time the animation. They stop for a pause, the
  // help and a terminal that's too small. Unlike ticks, they never run fast, and outlast the
  // ending.
  beats: Int = 0,
  cursor: Cell = Cell { column: 35, row: 5 },
  is_at_wall: Bool = false,
  // The piece of the nest that Tab went to. The cursor is on it.
  selected: Size? = none,
  is_paused: Bool = false,
  is_fast: Bool = false,
  shows_support: Bool = false,
  shows_help: Bool = false,
  messages: Messages = Messages.new(),
}

pub fn App.new(seed: Seed, is_hard: Bool = false) -> App {
  App { seed, spring: Season(seed, is_hard) }
}

pub fn App.restart(edit self) { self = App(@seed, @spring.is_hard) }

pub fn App.is_next_hard(self) -> Bool { @spring.is_hard or @spring.ending is some(:hatched(_)) }

pub fn App.next_spring(edit self) { self = App(Seed.of(@seed + 1) else 0, @is_next_hard()) }

table kind_of(news: News) -> messages.Kind {
  :kept(_, _) or :dropped(_, _)                => :routine
  :gusted(_, _, _) or :unpegged(_, _) or :laid => :urgent
  :let_go(_, _)                                => :let_go
  :woven(_, _, _) or :lapsed(_)                => :offer_ended
}

fn App.report(edit self, news: News) {
  // Nothing falls without news of it.
  if @selected is some(piece) and not @spring.site.pieces.is_built_in(piece) { @selected = none }

  text = words.news(@spring, news) else return
  @messages.post(kind_of(news), text)
}

// Moves time on by a tenth of a second.
pub fn App.beat(edit self) {
  if @is_paused or @shows_help { return }
  @beats += 1
  @messages.beat()
  for _ in 0..if @is_fast { fast_ticks_per_beat } else { 1 } {
    for news in @spring.tick() { @report(news) }
  }
}

// Moves the player, or the cursor while they're at the wall.
pub fn App.step(edit self, right: Int, down: Int) {
  @messages.clear_status_row()
  @selected = none
  if @is_at_wall {
    moved = Cell { column: @cursor.column + right, row: @cursor.row + down }
    if wall.is_on_wall(moved) { @cursor = moved }
  } else if right != 0 {
    @spring.walk(2 * right)
  }
}

pub fn App.toggle_wall(edit self) {
  @messages.clear_status_row()
  (@is_at_wall, @selected) = (not @is_at_wall, none)
}

// Selects the next piece that has something to weave, or the previous one if `step` is -1.
pub fn App.select(edit self, step: Int) {
  @messages.clear_status_row()
  var order = @spring.site.pieces.weavable()
  if order.is_empty() {
    return @messages.post(:urgent, "No piece has anything to weave.")
  }

  // Once the selected piece is woven it has no place in the order, but it's still where to go from.
  if @selected is some(piece) { _ = order.push_unique(piece) }
  at_risk: List<Size> = @spring.forecast()?.pieces else []
  order.sort_by(piece => (not at_risk.has(piece), piece))
  if step < 0 { order.reverse() }
  at = order.find_where(piece => piece == @selected)
  next = order[if at is some(last) { (last + 1) % order.size } else { 0 }]
  (@selected, @cursor) = (next, @cell_on(next))
}

// Returns a cell near the middle of a piece. On a peg, the cursor would describe that instead.
fn App.cell_on(self, piece: Size) -> Cell {
  body = @spring.site.pieces.body(piece)
  clear = body.dots.filter(dot => not @spring.site.pegs.has(dot.cell()))
  nearest = clear.min_by(dot => dot.distance(body.pose.middle()))
  (nearest else panic("a piece is in more cells than there are pegs")).cell()
}

pub fn App.leave(edit self, kind: Kind) {
  @messages.clear_status_row()
  if not @spring.leave(kind) { @messages.post(:urgent, "You have no {kind.name}s left.") }
}

pub fn App.kick(edit self) {
  @messages.clear_status_row()
  if not @spring.kick() { @messages.post(:urgent, "There's nothing here to kick.") }
}

// Fixes a peg at the cursor, or pulls out the one that's there. One that holds a piece comes out
// only while its warning is the message.
pub fn App.use_peg(edit self) {
  spec was = old self
  spec peg = old @cursor
  spec is_loaded = any joint in was.spring.site.pieces.joints { joint.holder == :peg(peg) }
  spec must_warn = is_loaded and was.messages.posted.get(:status_row)?.kind != :peg_warning(peg)

  // The peg at the cursor comes out unless it has to warn me first, and no other peg does.
  claim every cell in was.spring.site.pegs {
    @spring.site.pegs.has(cell) == (cell != peg or must_warn)
  }

  claim if must_warn {
    identical(@spring, was.spring)
      and @messages.posted.get(:status_row)?.kind == :peg_warning(peg)
      and @messages.urgent() is not none
  }

  is_warned = @messages.at(:status_row)?.kind == :peg_warning(@cursor)
  @messages.clear_status_row()
  if not @spring.site.pegs.has(@cursor) {
    @spring.fix_peg(@cursor) catch refusal { @messages.post(:urgent, refusal.message) }
  } else if is_warned or @spring.site.pieces.on_peg(@cursor) == 0 {
    for news in @spring.pull_peg(@cursor) { @report(news) }
  } else {
    @messages.post(:peg_warning(@cursor), words.peg_warning(@spring, @cursor))
  }
}

// Offers a peanut for the piece that the cursor describes, or withdraws it. `shown` is the piece
// that's on top in the cursor's cell, which is the selected one if there is one.
pub fn App.use_peanut(edit self, shown: Size?) {
  @messages.clear_status_row()
  described = if @spring.site.pegs.has(@cursor) { none } else { shown }
  piece = described else return @messages.post(:urgent, "There's no piece here to weave.")
  @spring.toggle_offer(piece) catch refusal { return @messages.post(:urgent, refusal.message) }
  @messages.clear_offer_row()
}
