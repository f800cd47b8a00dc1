// The support view, which paints over the scene to show what's holding up the eggs.
import extra/tui { Color, Style }
import ./eggs { KeyHanger }
import ./picture { Picture }
import ./scene
import ./scenery { ink }
import ./season { Forecast, Season }
import ./shape { Body, Dot }
import ./street
import ./support { Cell, Joint }
import ./wall
import ./words

const panel_column = wall.columns + 1
const max_chain_rows = 5

const plain = ink(215, 222, 235)

// The layers differ in more than color, so that they can be told apart under NO_COLOR.
const key_style = Style { ..ink(255, 215, 0), bold: true }
const chain_style = ink(255, 255, 255)

// How a piece would fare between now and the end of the next gale.
table Outlook | style: Style {
  safe        | Style { ..ink(70, 150, 120), dim: true }
  at_risk     | Style { ..ink(255, 80, 80), italic: true }
}

table style_of(is_key: Bool, is_at_risk: Bool, is_in_a_chain: Bool) -> Style {
  true | _    | _    => key_style
  _    | true | _    => Outlook.at_risk.style
  _    | _    | true => chain_style
  _    | _    | _    => Outlook.safe.style
}

fn paper(painted: Picture) -> Color { painted.pick(:rgb(14, 26, 52), of_16: :black) }

// Until there are eggs, this shows what would hold them.
fn egg_places(spring: Season) -> List<Cell> {
  if spring.clutch.lying.is_empty() { copy eggs.places[..] } else { spring.clutch.lying }
}

pub fn draw(edit painted: Picture, spring: Season, beats: Int, selected: Size? = none) {
  site = spring.site
  places = egg_places(spring)
  key_hanger = eggs.find_key_hanger(site, places)
  chains = places.map(place => eggs.chain_under(site, place, key_hanger?.piece))
  forecast = spring.forecast()
  at_risk: List<Size> = forecast?.pieces else []

  painted.fill(0, 0, picture.columns, wall.rows, paper(painted))
  bodies = site.surroundings().bodies
  (bearing, others) = (
    bodies.filter(((piece, _)) => is_in(chains, piece)),
    bodies.filter(((piece, _)) => not is_in(chains, piece)),
  )

  // A cell has one color. So each layer gets its cells to itself, which lets its shapes show, and
  // keeps a safe piece from taking on the color of one that's at risk.
  draw_layer(edit painted, others, Outlook.safe.style)
  draw_layer(edit painted, others.filter(((piece, _)) => at_risk.has(piece)), Outlook.at_risk.style)
  draw_layer(edit painted, bearing, chain_style)
  draw_layer(edit painted, bearing.filter(((piece, _)) => at_risk.has(piece)), Style {
    ..Outlook.at_risk.style,
    bold: true,
  })

  draw_layer(edit painted, bearing.filter(((piece, _)) => piece == key_hanger?.piece), key_style)
  feathers = Style { color: painted.pick(:rgb(140, 150, 180), of_16: :white) }
  scene.draw_weaver(edit painted, spring, beats, feathers)
  scene.draw_fixtures(edit painted, spring, ink(170, 185, 215))
  for place in places {
    painted.write(place.column, place.row, "○", ink(0, 170, 170))
  }

  scene.draw_eggs(edit painted, spring, beats)

  chain = chains.first_where(each => each.any(joint => joint.piece == key_hanger?.piece))
    else chains.max_by(each => each.size)
  for row, (text, style) in explanation(
    spring,
    key_hanger,
    at_risk,
    chain else panic("there's always a place"),
  ) {
    painted.write(panel_column, row + 1, text, style)
  }

  legend(edit painted)
  if forecast is some(coming) { draw_forecast(edit painted, coming) }

  // Only the selected piece may come after this. The key hanger stays gold, since the panel says if
  // it would fall.
  uncover(
    edit painted,
    bodies.filter(((piece, _)) => at_risk.has(piece) and piece != key_hanger?.piece),
  )
  if selected is some(piece) {
    style = style_of(piece == key_hanger?.piece, at_risk.has(piece), is_in(chains, piece))
    painted.highlight(site.pieces.body(piece).dots, piece, style)
  }
}

fn dots_of(bodies: [(Size, Body)]) -> List<Dot> { bodies.flat_map(((_, body)) => body.dots) }

fn draw_layer(edit painted: Picture, bodies: [(Size, Body)], style: Style) {
  painted.plot_alone(dots_of(bodies), style)
  for (piece, body) in bodies { painted.label(body.dots, piece) }
}

// If one of these pieces can't be seen to be at risk, this gives its cells back to them.
fn uncover(edit painted: Picture, at_risk: [(Size, Body)]) {
  style = Outlook.at_risk.style
  hidden = at_risk.filter(((_, body)) => not body.dots.any(dot => painted.shows(dot, style.color)))
  cells = Set.of(dots_of(hidden).map(dot => dot.cell()))
  parts = at_risk.map(((piece, body)) => {
    (piece, Body { ..body, dots: body.dots.filter(dot => cells.has(dot.cell())) })
  })

  draw_layer(edit painted, parts, style)
}

fn is_in(chains: [List<Joint>], piece: Size) -> Bool {
  chains.any(chain => chain.any(joint => joint.piece == piece))
}

fn explanation(
  spring: Season,
  key_hanger: KeyHanger?,
  at_risk: [Size],
  chain: [Joint],
) -> List<(Text, Style)> {
  pieces = spring.site.pieces
  has_eggs = not spring.clutch.lying.is_empty()
  first = chain.first() else return [("Nothing is under the cup yet.", plain)]

  var lines: List<(Text, Style)> = [
    (if has_eggs { "HOLDING UP THE EGGS" } else { "READY TO HOLD UP EGGS" }, plain),
  ]
  if key_hanger is some(hanger) {
    source = pieces.all[hanger.piece].source else panic("a crow brought it")
    lines.push((words.capitalized(scene.name(pieces, hanger.piece)) + ",", key_style))
    lines.push(("stolen from {street.landmark(source)}.", key_style))
    lines.push((consequence(hanger, has_eggs), plain))
  } else {
    lines.push(("No hanger is taking the weight.", key_style))
  }

  is_hanger_at_risk = key_hanger is some(hanger) and at_risk.has(hanger.piece)
  lines.push(
    (if is_hanger_at_risk { "This hanger would fall!" } else { "" }, Outlook.at_risk.style)
  )
  lines.push(
    (
      "An egg {if has_eggs { "lies" } else { "goes" }} on {scene.name(pieces, first.piece)}",
      chain_style,
    )
  )

  lines + listing(spring, chain, key_hanger?.piece)
}

// Gives each joint a row. A long chain keeps its ends, and the joint to the key hanger.
fn listing(spring: Season, chain: [Joint], key_hanger: Size?) -> List<(Text, Style)> {
  last = chain.size - 1
  to_hanger = chain.find_where(joint => joint.holder is :piece(piece) and piece == key_hanger)
  shown: List<Int> = if chain.size <= max_chain_rows {
    List.filled_by(chain.size, at => at)
  } else if to_hanger is some(at) and at > 2 {
    [0, at, last]
  } else {
    [0, 1, 2, last]
  }

  var lines = List<(Text, Style)>(), next = 0
  for at in shown {
    if at > next {
      lines.push((" └ … {(at - next).with_noun("more joint", "more joints")}", chain_style))
    }

    joint = chain[at]
    style = if at == to_hanger { key_style } else { chain_style }
    lines.push((" └ {joint.grip.phrase} {words.holder(spring, joint.holder)}", style))
    next = at + 1
  }

  lines
}

fn consequence(hanger: KeyHanger, has_eggs: Bool) -> Text {
  if hanger.would_fall > 0 and not has_eggs { return "No other chain backs it up." }
  if hanger.would_fall > 0 {
    return "Without it, {hanger.would_fall.with_noun("egg", "eggs")} would fall."
  }

  if hanger.added_slack > 0 {
    "Only looser chains back it up."
  } else {
    "Other chains would do as well."
  }
}

fn legend(edit painted: Picture) {
  painted.write(2, 0, "⣿ key hanger", key_style)
  painted.write(16, 0, "⣿ chain", chain_style)
  painted.write(25, 0, "⣿ safe", Outlook.safe.style)
  painted.write(33, 0, "⣿ at risk", Outlook.at_risk.style)
}

fn draw_forecast(edit painted: Picture, forecast: Forecast) {
  gale = "day {forecast.day}'s gale"
  when = if forecast.course is :ends_first {
    "Spring would end by {gale}."
  } else {
    "By the end of {gale},"
  }

  (what, style): (Text, Style) = if forecast.pieces.is_empty() {
    ("Nothing", plain)
  } else {
    (words.losses(forecast.pieces.size, forecast.eggs), Outlook.at_risk.style)
  }

  painted.write(panel_column, wall.rows - 2, when, style)
  painted.write(panel_column, wall.rows - 1, "{what} would fall.", style)

  // The panel is full, so it grows by a row, into the sky above the van.
  if forecast.course is :needs_an_egg {
    painted.fill(wall.columns, wall.rows, picture.columns - wall.columns, 1, paper(painted))
    painted.write(panel_column, wall.rows, "Spring ends first if no egg comes.", plain)
  }
}
