// The state of the interface, and what each of the player's moves does to it.
import ./season { News, Season }
import ./shape { Kind }
import ./support { Cell }
import ./wall
import ./words

// How many beats a message stays for, unless something that matters as much replaces it.
const beats_to_read = 35

const fast_ticks_per_beat = 4

pub type Seed = Int where 0 <= it <= 999_999_999

// `peg` is the one that it warns against pulling, if it's such a warning.
pub data Message { text: Text, is_urgent: Bool, until: Int, peg: Cell? = none }

pub data App {
  seed: Seed,
  spring: Season,
  // Counts up for as long as the program runs, except while it's paused.
  beats: Int = 0,
  cursor: Cell = Cell { column: 35, row: 5 },
  is_at_wall: Bool = false,
  // The piece of the nest that Tab went to. The cursor is on it.
  selected: Size? = none,
  is_paused: Bool = false,
  is_fast: Bool = false,
  shows_support: Bool = false,
  shows_help: Bool = false,
  message: Message? = none,
  // How the last offer ended. It has a place of its own, since a gust's news may come with it.
  offer_news: Message? = none,
  // The message that a crow has let go of its piece, which is kept in case another replaces it.
  let_go_news: Message? = none,
}

pub fn App.new(seed: Seed, is_hard: Bool = false) -> App {
  App { seed, spring: Season(seed, is_hard) }
}

pub fn App.restart(edit self) { self = App(@seed, @spring.is_hard) }

pub fn App.is_next_hard(self) -> Bool { @spring.is_hard or @spring.ending is some(:hatched(_)) }

pub fn App.next_spring(edit self) { self = App(Seed.of(@seed + 1) else 0, @is_next_hard()) }

fn App.say(edit self, take text: Text, is_urgent: Bool, peg: Cell? = none) {
  if not is_urgent and @message?.is_urgent == true { return }
  @message = Message { text, is_urgent, until: @beats + beats_to_read, peg }
}

fn App.report(edit self, news: News) {
  // Nothing falls without news of it.
  if @selected is some(piece) and not @spring.site.pieces.is_built_in(piece) { @selected = none }

  text = words.news(@spring, news) else return
  if news is :woven(_, _, _) | :lapsed(_) {
    @offer_news = Message { text, is_urgent: true, until: @beats + beats_to_read }
  } else {
    @say(text, news is not :kept(_, _) | :dropped(_, _))
    if news is :let_go(_, _) { @let_go_news = @message }
  }
}

// Returns the message that a crow has let go, if an urgent one has taken its place too soon.
pub fn App.pushed_out(self) -> Message? {
  if @message?.is_urgent == true and @message != @let_go_news { @let_go_news } else { none }
}

// Moves time on by a tenth of a second.
pub fn App.beat(edit self) {
  if @is_paused or @shows_help { return }
  @beats += 1
  if @message is some(message) and message.until <= @beats { @message = none }
  if @offer_news is some(message) and message.until <= @beats { @offer_news = none }
  if @let_go_news is some(message) and message.until <= @beats { @let_go_news = none }
  for _ in 0..if @is_fast { fast_ticks_per_beat } else { 1 } {
    for news in @spring.tick() { @report(news) }
  }
}

// Moves the player, or the cursor while they're at the wall.
pub fn App.step(edit self, right: Int, down: Int) {
  (@message, @selected) = (none, none)
  if @is_at_wall {
    moved = Cell { column: @cursor.column + right, row: @cursor.row + down }
    if wall.is_on_wall(moved) { @cursor = moved }
  } else if right != 0 {
    @spring.walk(2 * right)
  }
}

pub fn App.toggle_wall(edit self) {
  (@is_at_wall, @message, @selected) = (not @is_at_wall, none, none)
}

// Selects the next piece that has something to weave, or the previous one if `step` is -1.
pub fn App.select(edit self, step: Int) {
  @message = none
  var order = @spring.site.pieces.weavable()
  if order.is_empty() { return @say("No piece has anything to weave.", true) }

  // Once the selected piece is woven it has no place in the order, but it's still where to go from.
  if @selected is some(piece) { _ = order.push_unique(piece) }
  at_risk: List<Size> = @spring.forecast()?.pieces else []
  order.sort_by(piece => (not at_risk.has(piece), piece))
  if step < 0 { order.reverse() }
  at = order.find_where(piece => piece == @selected)
  next = order[if at is some(last) { (last + 1) % order.size } else { 0 }]
  (@selected, @cursor) = (next, @cell_on(next))
}

// Returns a cell near the middle of a piece. On a peg, the cursor would describe that instead.
fn App.cell_on(self, piece: Size) -> Cell {
  body = @spring.site.pieces.body(piece)
  clear = body.dots.filter(dot => not @spring.site.pegs.has(dot.cell()))
  nearest = clear.min_by(dot => dot.distance(body.pose.middle()))
  (nearest else panic("a piece is in more cells than there are pegs")).cell()
}

pub fn App.leave(edit self, kind: Kind) {
  @message = none
  if not @spring.leave(kind) { @say("You have no {kind.name}s left.", true) }
}

pub fn App.kick(edit self) {
  @message = none
  if not @spring.kick() { @say("There's nothing here to kick.", true) }
}

// Fixes a peg at the cursor, or pulls out the one that's there. One that holds a piece comes out
// only while its warning is the message.
pub fn App.use_peg(edit self) {
  spec was = old self
  spec peg = old @cursor
  spec is_loaded = any joint in was.spring.site.pieces.joints { joint.holder == :peg(peg) }
  spec must_warn = is_loaded and was.message?.peg != peg

  // The peg at the cursor comes out unless it has to warn me first, and no other peg does.
  claim every cell in was.spring.site.pegs {
    @spring.site.pegs.has(cell) == (cell != peg or must_warn)
  }

  claim if must_warn {
    identical(@spring, was.spring)
      and @message is some(message)
      and message.is_urgent
      and message.peg == peg
  }

  is_warned = @message?.peg == @cursor
  @message = none
  if not @spring.site.pegs.has(@cursor) {
    @spring.fix_peg(@cursor) catch refusal { @say(refusal.message, true) }
  } else if is_warned or @spring.site.pieces.on_peg(@cursor) == 0 {
    for news in @spring.pull_peg(@cursor) { @report(news) }
  } else {
    @say(words.peg_warning(@spring, @cursor), true, peg: @cursor)
  }
}

// Offers a peanut for the piece that the cursor describes, or withdraws it. `shown` is the piece
// that's on top in the cursor's cell, which is the selected one if there is one.
pub fn App.use_peanut(edit self, shown: Size?) {
  @message = none
  described = if @spring.site.pegs.has(@cursor) { none } else { shown }
  piece = described else return @say("There's no piece here to weave.", true)
  @spring.toggle_offer(piece) catch refusal { return @say(refusal.message, true) }
  @offer_news = none
}
