import colors { ColorSupport }
import random
import extra/tui { Frame }
import ./fixtures { bare_nest, bring, build, good_pegs, pose }
import ./readback { dotted, inked_cells }
import ./season {
  before_a_hurricane, calm_with, kept_going, left_alone, left_to_lay, stocked, ticks_per_day,
  without,
}
import ./shape { Dot, Kind }
import ./nest

fn frame_of(spring: Season) -> Frame {
  var painted = Picture.new(), frame = Frame.new((picture.columns, picture.rows))
  draw(edit painted, spring, 0)
  painted.put_on(edit frame, 0, 0)
  frame
}

// Returns the color that the legend gives each piece.
pub fn legend_colors(spring: Season) -> List<Color> {
  places = egg_places(spring)
  key_hanger = eggs.find_key_hanger(spring.site, places)
  at_risk: List<Size> = spring.forecast()?.pieces else []
  chains = places.map(place => eggs.chain_under(spring.site, place, key_hanger?.piece))
  List.filled_by(spring.site.pieces.all.size, piece => {
    if piece == key_hanger?.piece { return Layer.key_hanger.style.color }
    if at_risk.has(piece) { return Layer.at_risk.style.color }
    if is_in(chains, piece) { Layer.chain.style.color } else { Layer.safe.style.color }
  })
}

// Returns the dots that are drawn as at risk, apart from the legend's.
fn dots_at_risk(frame: Frame) -> Set<Dot> {
  braille = [(0, 0), (0, 1), (0, 2), (1, 0), (1, 1), (1, 2), (0, 3), (1, 3)]
  legends_cell = Cell { column: 33, row: 0 }
  var dots = Set<Dot>()
  for glyph in dotted(frame) {
    if glyph.style.color != Layer.at_risk.style.color or glyph.cell == legends_cell { continue }
    for bit, (right, down) in braille {
      if (Int(glyph.letter) >> bit) % 2 == 1 {
        dots.add(Dot { x: 2 * glyph.cell.column + right, y: 4 * glyph.cell.row + down })
      }
    }
  }

  dots
}

// The hangers are left outside the laundry, and the rest outside the bakery.
fn spring_with_eggs(seed: Int) -> Season {
  var spring = stocked(seed, piles: [(:hanger, 20), (:twig, 26), (:string, 26)])
  while spring.clutch.lying.is_empty() and spring.ending is none { _ = spring.tick() }
  spring
}

test "an empty ledge holds nothing" {
  expect frame_of(Season(1)).text().contains("Nothing is under the cup yet.")
}

test "no hanger is named when an egg hangs by twigs and string" {
  text = frame_of(spring_with_eggs(each(0, 2))).text()
  expect text.contains("No hanger is taking the weight.") and text.contains("└ tied to a peg")
}

test "the key hanger is named, and just its cells are lit" {
  spring = spring_with_eggs(each(1, 3))
  hanger =
    eggs.find_key_hanger(spring.site, spring.clutch.lying) else panic("no hanger holds the eggs")
  frame = frame_of(spring)
  expect frame.text().contains("HOLDING UP THE EGGS")
  expect frame.text().lower_ascii().contains(scene.name(spring.site.pieces, hanger.piece) + ",")
  expect frame.text().contains("stolen from the laundry.")

  body = Map.of_pairs(spring.site.surroundings().bodies).get(hanger.piece) else panic("it fell")
  cells = Set.of(body.dots.map(dot => dot.cell()).filter(cell => not spring.site.pegs.has(cell)))
  lit = inked_cells(frame)
    .filter_map((cell, style) => if style.color == Layer.key_hanger.style.color {
      cell
    } else {
      none
    })

  expect Set.of(lit) == cells
}

test "a long chain is shortened, and still ends at the wall" {
  spring = spring_with_eggs(0)
  size = each(1..12)
  chain = List.filled_by(size, at => {
    Joint {
      piece: at,
      holder: if at == size - 1 { :ledge } else { :piece(at + 1) },
      grip: :leaning,
    }
  })

  lines = explanation(spring, none, [], chain).map(((text, _)) => text)
  expect lines.size == 4 + min(size, max_chain_rows) and lines.last() == " └ leaning on the ledge"
  expect lines[3..] == spelled_out(spring, chain)
  expect lines.all(line => panel_column + line.char_count() <= picture.columns)
}

test "the key hanger isn't among the joints that a long chain leaves out" {
  var spring = stocked(267, [(38, 2)])
  while spring.day() < 10 { _ = spring.tick() }
  text = frame_of(spring).text()
  expect text.contains("The maroon hanger,") and text.contains(" more joints")
  expect text.lines().any(line => line.contains(" └ ") and line.contains("the maroon hanger"))
  _ = expect_a_true_key_hanger(spring)
}

test "wherever the hanger is in a chain, it's listed, and no joint goes uncounted" {
  spring = calm_with(build(0, good_pegs))
  size = each(1..9)
  hanger: Size = each(0..size)
  chain = List.filled_by(size, at => {
    Joint { piece: at, holder: if at == size - 1 { :ledge } else { :piece(at + 1) }, grip: :tied }
  })

  key_hanger = KeyHanger { piece: hanger, carries: 1, would_fall: 1, added_slack: 0 }
  lines = explanation(spring, key_hanger, [], chain)[5..].map(((text, _)) => text)
  expect lines.any(line => line.contains(scene.name(spring.site.pieces, hanger)))
  expect lines.size <= 6 and lines.last() == " └ tied to the ledge"

  var next = 0
  for line in lines[1..] {
    if line.strip_prefix(" └ … ") is some(gap) {
      next += (gap.cut(' ').0.to_int() else panic("it isn't a count"))
    } else {
      expect line == " └ tied to {words.holder(spring, chain[next].holder)}"
      next += 1
    }
  }

  expect next == size
}

test "the panel has room for the name of any hanger that's under an egg" {
  piece = each(0..Kind.hanger.supply)
  chain = [Joint { piece, holder: :piece(piece), grip: :resting }]
  lines = explanation(stocked(0, []), none, [], chain)
  expect lines.all(((line, _)) => panel_column + line.char_count() <= picture.columns)
}

// The day of each gale, and the tick of its last gust.
const gale_ends = [5, 9, 13, 16, 19].map(day => (day, (day - 1) * ticks_per_day + 90))

fn fallen_between(spring: Season, later: Season) -> List<Size> {
  spring.site.surroundings().bodies
    .map(((piece, _)) => piece)
    .filter(piece => not later.site.pieces.is_built_in(piece))
}

// Reads the view, and then lets the spring itself show what falls.
pub fn expect_a_true_forecast(spring: Season) {
  frame = frame_of(spring)
  (text, inked) = (frame.text(), inked_cells(frame))
  gale = gale_ends.first_where(((_, end)) => spring.ticks < end and spring.ending is none)
  end = gale?.1 else spring.ticks
  later = left_alone(spring, end)
  can_lay = spring.day() <= 12 and spring.clutch.lying.size + spring.clutch.broken < 4
  bodies = spring.site.surroundings().bodies
  fallen = fallen_between(spring, if can_lay { kept_going(later, end) } else { later })

  // If the hen lays, nothing else falls.
  brooding = left_to_lay(spring, end)
  expect fallen_between(spring, brooding).all(piece => fallen.has(piece))
  if brooding.ticks == end { expect fallen_between(spring, brooding) == fallen }

  // Pieces can share a cell, which has just one color.
  var sharing = Map<Cell, List<Size>>()
  for (piece, body) in bodies {
    for dot in body.dots { sharing.get_or_insert(dot.cell(), []).push(piece) }
  }

  for cell, style in inked {
    pieces = sharing.get(cell) else panic("no piece is there")
    if style.color == Layer.at_risk.style.color {
      expect pieces.any(piece => fallen.has(piece))
    } else if style.color == Layer.safe.style.color {
      expect not pieces.any(piece => fallen.has(piece))
    } else if style.color != Layer.key_hanger.style.color {
      expect not pieces.all(piece => fallen.has(piece))
    }
  }

  key_hanger = eggs.find_key_hanger(spring.site, egg_places(spring))
  expect text.contains("This hanger would fall!") == fallen.any(piece => piece == key_hanger?.piece)

  // Each of the other pieces that fall can be seen to be at risk, and no part of a safe one can.
  red = dots_at_risk(frame)
  falling = bodies.filter(((piece, _)) => fallen.has(piece)).flat_map(((_, body)) => body.dots)
  expect Set.of(falling).has_all(red)
  for (piece, body) in bodies {
    if fallen.has(piece) and piece != key_hanger?.piece {
      expect body.dots.any(dot => red.has(dot))
    }
  }

  expect text.contains("Spring ends first if no egg comes.") == (can_lay and later.ticks < end)
  (day, _) = gale else {
    expect not text.contains("gale") and not text.contains("piece")
    expect not text.contains("Nothing would fall.")
    return
  }

  broken = later.clutch.broken - spring.clutch.broken
  and_eggs = if broken > 0 { " and {broken.with_noun("egg", "eggs")}" } else { "" }
  counts = "{fallen.size.with_noun("piece", "pieces")}{and_eggs}"
  expect text.contains(" {if counts == "0 pieces" { "Nothing" } else { counts }} would fall.")
  expect text.contains(
    if later.ticks == end or can_lay {
      "By the end of day {day}'s gale,"
    } else {
      "Spring would end by day {day}'s gale."
    }
  )
}

// With fewer pegs the eggs fall early, or none is laid, and the spring ends before its gales do.
test "just what the view forecasts falls, at any time in any spring" {
  set_time_limit(120s)
  seed = each(0..12)
  var spring = stocked(seed, good_pegs[..3 - seed % 4 % 3]), rng = random.new(seed)
  while spring.ending is none {
    news = spring.tick()
    is_unpegged = rng.below(1500) == 0 and not spring.site.pegs.is_empty()
    if is_unpegged { _ = spring.pull_peg(spring.site.pegs[0]) }
    if is_unpegged or news.any(event => event is :gusted(_, _, _)) or rng.below(60) == 0 {
      expect_a_true_forecast(spring)
    }
  }

  expect_a_true_forecast(spring)
}

test "a twig that's at risk isn't painted over by safe pieces" {
  var spring = stocked(20)
  while spring.day() < 17 { _ = spring.tick() }
  expect not left_alone(spring, 19 * ticks_per_day).site.pieces.is_built_in(20)

  twig = Map.of_pairs(spring.site.surroundings().bodies).get(20) else panic("it isn't in the nest")
  inked = inked_cells(frame_of(spring))
  expect twig.dots.any(dot => inked.get(dot.cell())?.color == Layer.at_risk.style.color)
}

test "a twig that's at risk isn't hidden by the eggs' chains" {
  var spring = stocked(36)
  while spring.day() < 17 { _ = spring.tick() }
  expect not left_alone(spring, 19 * ticks_per_day).site.pieces.is_built_in(20)
  expect_a_true_forecast(spring)
}

test "a safe piece isn't drawn as at risk because its neighbors are" {
  var spring = stocked(27)
  while spring.day() < 17 { _ = spring.tick() }
  expect left_alone(spring, 19 * ticks_per_day).site.pieces.is_built_in(26)
  expect_a_true_forecast(spring)
}

test "a string that's at risk isn't hidden by the legend" {
  var site = bare_nest()
  site.fix_peg(Cell { column: 5, row: 0 })
  bring(edit site, :string, [pose(10, 1, 24, 2)])
  expect site.surroundings().bodies[0].1.dots.all(dot => dot.cell().row == 0)

  spring = before_a_hurricane(site)
  expect not left_alone(spring, ticks_per_day).site.pieces.is_built_in(0)
  expect dots_at_risk(frame_of(spring)) == Set.of(site.surroundings().bodies[0].1.dots)
}

// What the panel can say of the key hanger, apart from a number of eggs.
const no_backup = "No other chain backs it up."
const looser_backup = "Only looser chains back it up."
const equal_backup = "Other chains would do as well."
const no_hanger = "No hanger is taking the weight."

// Returns the slack of the tightest chain under each place that has one.
fn slacks_under(site: nest.Nest, places: [Cell]) -> List<Int> {
  places.filter_map(place => {
    eggs.bed(site, place).filter_map(piece => site.pieces.links[piece]?.slack).min()
  })
}

// Returns every chain from this piece that has no more than this slack.
fn chains_within(site: nest.Nest, piece: Size, slack: Int) -> List<List<Joint>> {
  var chains = List<List<Joint>>()
  if not (site.pieces.links[piece] is some(link) and link.slack <= slack) { return chains }
  for first in site.pieces.joints.filter(joint => joint.piece == piece) {
    left = slack - first.grip.slack
    match first.holder {
      :ledge => if left >= 3 { chains.push([first]) }
      :peg(_) => if left >= 0 { chains.push([first]) }
      :piece(next) => for rest in chains_within(site, next, left) { chains.push([first] + rest) }
    }
  }

  chains
}

fn tightest_chains(site: nest.Nest, place: Cell) -> List<List<Joint>> {
  least = slacks_under(site, [place]).first() else return []
  eggs.bed(site, place).flat_map(piece => chains_within(site, piece, least))
}

// Whether no cell of this chain's pieces is drawn as safe and outside the chains.
fn is_drawn(chain: [Joint], bodies: [(Size, Body)], inked: Map<Cell, Style>) -> Bool {
  dots_of(bodies.filter(((piece, _)) => chain.any(joint => joint.piece == piece)))
    .all(dot => inked.get(dot.cell())?.color != Layer.safe.style.color)
}

fn spelled_out(spring: Season, chain: [Joint], key_hanger: Size? = none) -> List<Text> {
  lies = if spring.clutch.lying.is_empty() { "goes" } else { "lies" }
  egg: List<Text> = ["An egg {lies} on {scene.name(spring.site.pieces, chain[0].piece)}"]
  joints = chain.map(joint => " └ {joint.grip.phrase} {words.holder(spring, joint.holder)}")
  if joints.size <= 5 { return egg + joints }

  last = joints.size - 1
  if chain.find_where(joint => joint.piece == key_hanger) is some(at) and at > 3 {
    gap: List<Text> = if at < last {
      [" └ … {(last - at).with_noun("more joint", "more joints")}"]
    } else {
      []
    }

    return egg + [joints[0], " └ … {at - 2} more joints", joints[at - 1]] + gap + [joints[last]]
  }

  egg + joints[..3] + [" └ … {joints.size - 4} more joints", joints[joints.size - 1]]
}

// Really tears each hanger out, to see which one the panel should name and what it should say.
// Returns that sentence.
fn expect_a_true_key_hanger(spring: Season) -> Text {
  frame = frame_of(spring)
  (site, text) = (spring.site, frame.text())
  has_eggs = not spring.clutch.lying.is_empty()
  places: List<Cell> = if has_eggs { spring.clutch.lying } else { copy eggs.places[..] }
  now = slacks_under(site, places)
  if now.is_empty() {
    expect text.contains("Nothing is under the cup yet.")
    return ""
  }

  tightest = places.map(place => tightest_chains(site, place))
  var named: Size? = none, first: Size? = none, worst = (0, 0, 0)
  for piece, each in site.pieces.all {
    if each.kind is not :hanger { continue }
    if text.contains(words.capitalized(scene.name(site.pieces, piece)) + ",") { named = piece }

    under = tightest.count(chains => is_in(chains, piece))
    if under == 0 { continue }
    var damaged = copy site
    damaged.tear_out([:piece(piece)], 0)
    kept = places.filter(place => not eggs.bed(damaged, place).is_empty())
    looser = slacks_under(damaged, kept).sum() - slacks_under(site, kept).sum()
    harm = (now.size - kept.size, under, looser)

    // In a tie, the one that was left first stays.
    if harm > worst { (first, worst) = (piece, harm) }
  }

  expect named == first

  // Each egg has a tightest chain drawn, which runs through that hanger if it's under the egg.
  (bodies, inked) = (site.surroundings().bodies, inked_cells(frame))
  var drawn = List<List<Joint>>()
  for chains in tightest.filter(each => not each.is_empty()) {
    through = chains.filter(chain => chain.any(joint => joint.piece == named))
    choices = if through.is_empty() { chains } else { through }
    expect choices.any(chain => is_drawn(chain, bodies, inked))
    drawn.append(choices.filter(chain => is_drawn(chain, bodies, inked)))
  }

  // The chain that's spelled out is one of those, and runs through that hanger.
  listed = text.lines().filter_map(line => {
    start = try (line.find_bytes("An egg ") else line.find_bytes(" └"))
    "{line[start..].trim_end()}"
  })

  expect drawn.any(chain => {
    listed == spelled_out(spring, chain, named)
      and (named is none or chain.any(joint => joint.piece == named))
  })

  sentence: Text = match worst {
    (0, 0, 0) => no_hanger
    (0, _, 0) => equal_backup
    (0, _, _) => looser_backup
    (1, _, _) if has_eggs => "Without it, 1 egg would fall."
    (fallen, _, _) if has_eggs => "Without it, {fallen} eggs would fall."
    else => no_backup
  }

  for start in [no_hanger, equal_backup, looser_backup, no_backup, "Without it"] {
    expect text.contains(start) == sentence.starts_with(start)
  }

  expect text.contains(sentence)
  sentence
}

test "the panel names the hanger whose loss is worst, and says just what that loss would do" {
  set_time_limit(120s)
  var said = Set<Text>()
  for seed in 0..8 {
    var spring = stocked(seed)
    while spring.day() < 10 {
      _ = spring.tick()
      if spring.ticks % 150 == 0 { said.add(expect_a_true_key_hanger(spring)) }
    }

    // Thin the nest out a piece at a time, so that fewer and fewer chains are left.
    for piece in reverse 0..spring.site.pieces.all.size {
      spring = without(spring, piece)
      said.add(expect_a_true_key_hanger(spring))
    }
  }

  // These springs have to reach each thing that the panel can say.
  expect said.has_all(Set.of([no_hanger, equal_backup, looser_backup, no_backup]))
  expect said.has("Without it, 1 egg would fall.") and said.has("Without it, 3 eggs would fall.")
}

// How a style looks under NO_COLOR.
fn colorless(style: Style) -> Style { Style { ..style, color: :usual, background: :usual } }

test "with no color, the legend's key hanger doesn't look like its chain" {
  runs = frame_of(Season(1)).runs()[0]
  key_hanger =
    runs.first_where(run => run.text == "⣿ key hanger") else panic("it isn't in the legend")
  chain = runs.first_where(run => run.text == "⣿ chain") else panic("it isn't in the legend")
  expect colorless(key_hanger.style) != colorless(chain.style)
}

test "every layer can be told from the others, on any terminal that has styles" {
  palette: ColorSupport = each(:no_color, :ansi16, :ansi256)
  var spring = stocked(77)
  while spring.day() < 17 { _ = spring.tick() }

  var styles = List<Style>()
  for _, style in inked_cells(frame_of(spring)) { _ = styles.push_unique(style) }

  // This nest has every layer: safe and at risk, each in a chain and not, and the key hanger.
  expect styles.size == 5
  sent = styles.map(style => tui.format_runs([tui.Run { text: "⣿", style }], palette))
  expect Set.of(sent).size == styles.size
}
