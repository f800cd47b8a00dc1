// The messages that stay on the screen for a while: where each goes, and what replaces it.
import ./support { Cell }

const beats_to_read = 35

pub type Kind =
  | routine            // A piece was kept or dropped.
  | urgent             // Any other news, or why a move was refused.
  | let_go             // A crow has let go of its piece, to come and weave.
  | peg_warning(Cell)  // Enter again would pull this peg out.
  | offer_ended        // The offer was met, or has lapsed.

pub data Message { kind: Kind, text: Text, beats_left: Int = beats_to_read }

// A gust's news can come in the same tick as an offer's end or a crow's letting go, and mustn't
// hide either. So the first has a row of its own, and the second steps aside when it loses the
// status row.
pub type Place = status_row | offer_row | aside

pub type Messages { pub readonly posted: Map<Place, Message> = Map() }

pub fn Messages.new() -> Messages { Messages {} }

pub fn Messages.at(self, place: Place) -> read Message? { @posted.get(place) }

// Returns the status row's message, unless it's only routine.
pub fn Messages.urgent(self) -> read Message? {
  message = try @at(:status_row)
  if message.kind is :routine { none } else { message }
}

// Returns the message that has stepped aside, while an urgent one has its place.
pub fn Messages.pushed_out(self) -> read Message? {
  if @urgent() is none { none } else { @at(:aside) }
}

pub fn Messages.post(edit self, kind: Kind, take text: Text) {
  message = Message { kind, text }
  match kind {
    :routine => if @urgent() is none { @posted[:status_row] = message }
    :urgent | :peg_warning(_) => {
      @clear_status_row()
      @posted[:status_row] = message
    }
    :let_go => {
      @posted.swap_remove(:aside)
      @posted[:status_row] = message
    }
    :offer_ended => @posted[:offer_row] = message
  }
}

pub fn Messages.clear_status_row(edit self) {
  message = @posted.swap_remove(:status_row) else return
  if message.kind is :let_go { @posted[:aside] = message }
}

pub fn Messages.clear_offer_row(edit self) { @posted.swap_remove(:offer_row) }

// Ages each message by one beat.
pub fn Messages.beat(edit self) {
  for _, edit message in @posted { message.beats_left -= 1 }
  @posted.retain((_, message) => message.beats_left > 0)
}

test "a crow's letting go shows beside any urgent message, until its own time is up" {
  var messages = Messages.new()
  messages.post(:let_go, "let go")
  expect messages.pushed_out() is none
  messages.clear_status_row()
  messages.post(:routine, "kept")
  expect messages.pushed_out() is none

  for _ in 0..34 { messages.beat() }
  messages.post(:urgent, "gust")
  expect messages.pushed_out()?.text == "let go"
  messages.beat()
  expect messages.pushed_out() is none and messages.urgent()?.text == "gust"
}

test "a second letting go replaces the first, wherever that is" {
  var messages = Messages.new()
  messages.post(:let_go, "first")
  if each(false, true) { messages.post(:urgent, "gust") }
  messages.post(:let_go, "second")
  expect messages.urgent()?.text == "second" and messages.pushed_out() is none
}
