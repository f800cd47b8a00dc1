// The words beside the wall: the key hanger, a chain under an egg, and the forecast.
part of support_view

const panel_column = wall.columns + 1
const max_chain_rows = 5

const plain = ink(215, 222, 235)

fn draw_panel(edit painted: Picture, spring: Season, survey: Survey) {
  lines = explanation(spring, survey.key_hanger, survey.at_risk(), survey.listed_chain())
  for row, (text, style) in lines { painted.write(panel_column, row + 1, text, style) }
  if survey.forecast is some(forecast) { draw_forecast(edit painted, forecast) }
}

fn explanation(
  spring: Season,
  key_hanger: KeyHanger?,
  at_risk: [Size],
  chain: [Joint],
) -> List<(Text, Style)> {
  pieces = spring.site.pieces
  has_eggs = not spring.clutch.lying.is_empty()
  first = chain.first() else return [("Nothing is under the cup yet.", plain)]

  var lines: List<(Text, Style)> = [
    (if has_eggs { "HOLDING UP THE EGGS" } else { "READY TO HOLD UP EGGS" }, plain),
  ]
  if key_hanger is some(hanger) {
    source = pieces.all[hanger.piece].source else panic("a crow brought it")
    lines.push((words.capitalized(scene.name(pieces, hanger.piece)) + ",", Layer.key_hanger.style))
    lines.push(("stolen from {street.landmark(source)}.", Layer.key_hanger.style))
    lines.push((consequence(hanger, has_eggs), plain))
  } else {
    lines.push(("No hanger is taking the weight.", Layer.key_hanger.style))
  }

  is_hanger_at_risk = key_hanger is some(hanger) and at_risk.has(hanger.piece)
  lines.push((if is_hanger_at_risk { "This hanger would fall!" } else { "" }, Layer.at_risk.style))
  lines.push(
    (
      "An egg {if has_eggs { "lies" } else { "goes" }} on {scene.name(pieces, first.piece)}",
      Layer.chain.style,
    )
  )

  lines + listing(spring, chain, key_hanger?.piece)
}

// Gives each joint a row. A long chain keeps its ends, and the joint to the key hanger.
fn listing(spring: Season, chain: [Joint], key_hanger: Size?) -> List<(Text, Style)> {
  last = chain.size - 1
  to_hanger = chain.find_where(joint => joint.holder is :piece(piece) and piece == key_hanger)
  shown: List<Int> = if chain.size <= max_chain_rows {
    List.filled_by(chain.size, at => at)
  } else if to_hanger is some(at) and at > 2 {
    [0, at, last]
  } else {
    [0, 1, 2, last]
  }

  var lines = List<(Text, Style)>(), next = 0
  for at in shown {
    if at > next {
      lines.push((" └ … {(at - next).with_noun("more joint", "more joints")}", Layer.chain.style))
    }

    joint = chain[at]
    style = if at == to_hanger { Layer.key_hanger.style } else { Layer.chain.style }
    lines.push((" └ {joint.grip.phrase} {words.holder(spring, joint.holder)}", style))
    next = at + 1
  }

  lines
}

fn consequence(hanger: KeyHanger, has_eggs: Bool) -> Text {
  if hanger.would_fall > 0 and not has_eggs { return "No other chain backs it up." }
  if hanger.would_fall > 0 {
    return "Without it, {hanger.would_fall.with_noun("egg", "eggs")} would fall."
  }

  if hanger.added_slack > 0 {
    "Only looser chains back it up."
  } else {
    "Other chains would do as well."
  }
}

fn draw_forecast(edit painted: Picture, forecast: Forecast) {
  gale = "day {forecast.day}'s gale"
  when = if forecast.course is :ends_first {
    "Spring would end by {gale}."
  } else {
    "By the end of {gale},"
  }

  (what, style): (Text, Style) = if forecast.pieces.is_empty() {
    ("Nothing", plain)
  } else {
    (words.losses(forecast.pieces.size, forecast.eggs), Layer.at_risk.style)
  }

  painted.write(panel_column, wall.rows - 2, when, style)
  painted.write(panel_column, wall.rows - 1, "{what} would fall.", style)

  // The panel is full, so it grows by a row, into the sky above the van.
  if forecast.course is :needs_an_egg {
    painted.fill(wall.columns, wall.rows, picture.columns - wall.columns, 1, paper(painted))
    painted.write(panel_column, wall.rows, "Spring ends first if no egg comes.", plain)
  }
}
