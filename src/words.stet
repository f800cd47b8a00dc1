// What the screen says about a season.
import ./eggs
import ./instinct { tries_per_piece }
import ./nest { peg_supply }
import ./pieces { Bird }
import ./scene
import ./season { Ending, News, Season, first_laying_day, hatching_day, last_laying_day }
import ./shape { Kind }
import ./street { Obstacle }
import ./support { Cell }
import ./wall

table subject(bird: Bird) -> Str {
  :hen  => "The hen"
  :cock => "Her mate"
}

pub fn capitalized(text: Str) -> Text { text.first_bytes(1).upper_ascii() + text[1..] }

pub fn losses(pieces: Int, eggs: Int) -> Text {
  fallen = pieces.with_noun("piece", "pieces")
  if eggs == 0 { fallen } else { "{fallen} and {eggs.with_noun("egg", "eggs")}" }
}

fn brings_down(pieces: Int, eggs: Int) -> Text {
  "brings down {losses(pieces, eggs)}{if eggs == 0 { "." } else { "!" }}"
}

// A breeze that does no harm isn't news.
pub fn news(spring: Season, event: News) -> Text? {
  pieces = spring.site.pieces
  match event {
    :kept(bird, piece) => {
      link = try pieces.links[piece]
      "{subject(bird)} leaves {scene.name(pieces, piece)} {link.joint.grip.phrase} {holder(spring, link.joint.holder)}: hold {pieces.hold(piece)}."
    }
    :dropped(bird, piece) =>
      "{subject(bird)} finds nowhere that holds {scene.name(pieces, piece)}, and drops it."
    :let_go(bird, piece) =>
      "{subject(bird)} lets go of {scene.name(pieces, piece)}, to come and weave."
    :gusted(gust, 0, _) => if spring.is_stormy() {
      "A gust of force {gust.force}, and everything holds."
    } else {
      none
    }
    :gusted(gust, fallen, broken) => "A gust of force {gust.force} {brings_down(fallen, broken)}"
    :unpegged(0, _) => "You pull the peg out, and nothing falls."
    :unpegged(fallen, broken) => "You pull the peg out, which {brings_down(fallen, broken)}"
    :laid => "The hen has laid an egg!"
    :woven(bird, piece, hold) => "{subject(bird)} wove {scene.name(pieces, piece)}: hold {hold}."
    :lapsed(piece) if pieces.is_built_in(piece) => "Offer lapsed: nothing is left to weave."
    :lapsed(piece) => "Offer lapsed: {scene.name(pieces, piece)} fell."
  }
}

pub fn holder(spring: Season, held_by: support.Holder) -> Text {
  match held_by {
    :ledge => "the ledge"
    :peg(_) => "a peg"
    :piece(piece) => scene.name(spring.site.pieces, piece)
  }
}

pub fn calendar(spring: Season) -> Text {
  progress = "Day {spring.day()}/{hatching_day}   Cup {spring.site.built_marks()}/{wall.marks.size}"
  brood = if spring.ending is some(:hatched(_)) { "Chicks" } else { "Eggs" }
  "{progress}   {brood} {spring.clutch.lying.size}{if spring.is_hard { "   Hard" } else { "" }}"
}

pub fn gale_warning(spring: Season) -> Text {
  if spring.ending is not none { return "The spring is over" }
  gale = spring.next_gale() else return "The gales are over"
  when = match gale.day - spring.day() {
    0 => "GALE TODAY"
    1 => "Gale tomorrow"
    else => "Gale on day {gale.day}"
  }

  "{when}: force {gale.peak.force} from the {gale.peak.from.name}"
}

// This shares a row with the bag, which leaves no room for spaces.
pub fn ledger(spring: Season) -> Text {
  all = spring.site.pieces.all
  in_street = all.count(piece => piece.place is :street(_))
  in_beaks = all.count(piece => piece.place is :beak(_))
  in_nest = all.count(piece => piece.place is :nest(_))
  "Street {in_street}+beaks {in_beaks}+nest {in_nest}={all.size}"
}

pub fn bag(spring: Season) -> Text {
  counts =
    Kind.all.map(kind => spring.site.pieces.in_bag(kind).with_noun(kind.name, "{kind.name}s"))
  pegs = (peg_supply - spring.site.pegs.size).with_noun("peg", "pegs")
  "{counts.join(", ")}, {pegs}, {spring.peanuts.with_noun("peanut", "peanuts")}"
}

// Says which piece a peanut is offered for. Only a hanger has a name of its own.
pub fn offer(spring: Season, piece: Size) -> Text {
  kind = spring.site.pieces.all[piece].kind
  name = if kind is :hanger {
    scene.name(spring.site.pieces, piece)
  } else {
    "the underlined {kind.name}"
  }

  if spring.crows.first_where(crow => crow.errand is :weaving(_)) is some(crow) {
    "{subject(crow.bird)} is weaving {name}."
  } else {
    "Peanut offered for {name}."
  }
}

// Says what each crow at the nest has found so far, with the hold of each position.
pub fn tries(spring: Season) -> List<Text> {
  spring.crows.filter_map(crow => {
    piece = try spring.site.pieces.carried_by(crow.bird)
    holds = crow.tried().map(pose => spring.site.hold_at(piece, pose))
    if holds.is_empty() or spring.ending is not none { return none }
    found = holds.map(hold => if hold == 0 { " ✗" } else { "{hold}".pad_start(2) }).join(" ")
    "{subject(crow.bird).pad_end(8)} tries {found}{"  ·".repeat(tries_per_piece - holds.size)}"
  })
}

fn peg_load(spring: Season, peg: Cell) -> Text {
  "This peg holds {spring.site.pieces.on_peg(peg).with_noun("piece", "pieces")}"
}

pub fn peg_warning(spring: Season, peg: Cell) -> Text {
  "{peg_load(spring, peg)}, and may not go back. Enter again pulls it out."
}

// Describes what's at the cursor. Pieces can share a cell, and `shown` is the one that's on top.
pub fn at_cursor(spring: Season, cell: Cell, shown: Size?) -> Text {
  site = spring.site
  if site.pegs.has(cell) {
    keys = if site.pieces.on_peg(cell) == 0 { "Enter" } else { "Enter twice" }
    return "{peg_load(spring, cell)}. {keys} pulls it out."
  }

  if shown is some(piece) {
    link = site.pieces.links[piece] else panic("each piece in the nest has a chain")
    how = "{link.joint.grip.phrase} {holder(spring, link.joint.holder)}"
    return capitalized(
      "{scene.name(site.pieces, piece)}, {how}, with a hold of {site.pieces.hold(piece)}."
    )
  }

  if site.peg_refusal(cell) is some(refusal) { return refusal.message }
  "Enter fixes a peg here. Hangers hook on pegs at the sides, close to the nest."
}

// Says what weaving this piece would do.
pub fn preview(spring: Season, piece: Size) -> Text {
  woven = spring.preview(piece)
  holds = "Hold {spring.site.pieces.hold(piece)}, or {woven.hold} if woven"
  then = woven.forecast else return "{holds}."
  if then.pieces.is_empty() { return "{holds}, and then nothing would fall." }
  spared = if then.eggs == 0 { " and no egg" } else { "" }
  "{holds}, and then {losses(then.pieces.size, then.eggs)}{spared} would fall."
}

table trouble(obstacle: Obstacle) -> Str {
  :hidden(:awning) => "Crows can't see what's under the awning. Kick it out with k."
  :hidden(:van)    => "Crows can't see what's under the van. Kick it out with k."
  :cat             => "The cat is keeping the crows off. Walk up to it to shoo it away."
  :player          => "Step away, and a crow will come for it."
}

// Lists the keys that leave one or more kinds, as in "h, t or s".
fn keys_for(kinds: [Kind]) -> Text {
  keys = kinds.map(kind => "{kind.name[..1]}")
  last = keys.size - 1
  if last == 0 { keys[0] } else { "{keys[..last].join(", ")} or {keys[last]}" }
}

// Points to weaving, if the player could offer a peanut and one weave would save an egg.
pub fn advice_to_weave(spring: Season) -> Text? {
  can_offer = spring.offer is none and spring.peanuts > 0
  if not (can_offer and spring.can_a_weave_save_an_egg()) { return none }
  "Weaving could save an egg. Press p, then Tab to find the piece, and then w."
}

// What the player could most usefully do now, apart from weaving.
pub fn other_advice(spring: Season) -> Text {
  site = spring.site
  is_laying_over = spring.is_laying_over()

  // The spring ends only once the last egg has landed.
  if is_laying_over and spring.clutch.lying.is_empty() { return verdict(:eggs_lost) }
  if not spring.underfoot().is_empty() {
    return trouble(spring.street.obstacle(spring.underfoot()[0].1) else :player)
  }

  if site.pegs.is_empty() {
    return "The ledge is too slippery by itself. Press p to fix pegs to the wall."
  }

  if site.pieces.all.is_empty() {
    return "Press h to leave a few hangers for a frame, and then step away."
  }

  obstacles = spring.litter().map(((_, spot)) => spring.street.obstacle(spot))
  if obstacles.all(each => each is not none) and obstacles.first() is some(some(obstacle)) {
    return trouble(obstacle)
  }

  in_bag = Kind.all.filter(kind => site.pieces.in_bag(kind) > 0)
  if site.pieces.all.all(piece => piece.place is :nest(_)) and not in_bag.is_empty() {
    return "The crows have used everything. Leave them more with {keys_for(in_bag)}."
  }

  if is_laying_over {
    return "The eggs hatch on day {hatching_day}. Press v to see what's holding them up."
  }

  if site.built_marks() < eggs.marks_to_lay {
    "The hen lays on days {first_laying_day} to {last_laying_day}, once {eggs.marks_to_lay} parts of the cup are built."
  } else if spring.clutch.next_place(site) is none {
    remedy = if in_bag.has(:twig) { "Leave some with t." } else { "You have no more to leave." }
    "The hen wants a twig under each egg. {remedy}"
  } else {
    "The cup is ready. The hen lays one egg a day, on days {first_laying_day} to {last_laying_day}."
  }
}

pub fn verdict(ending: Ending) -> Text {
  match ending {
    :hatched(chicks) => "The nest stood through the gales, and {chicks.with_noun("chick has", "chicks have")} hatched!"
    :no_eggs => "The nest wasn't ready in time, so the crows have given up on this ledge."
    :eggs_lost => "Every egg has fallen. The crows will try again next spring."
  }
}
