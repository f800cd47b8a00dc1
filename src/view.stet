// What the screen shows, and what each key does.
import colors { ColorSupport }
import extra/term_ui as ui
import extra/tui { Frame, Style }
import ./app { App }
import ./picture { Picture }
import ./scene
import ./scenery { ink }
import ./support { Cell }
import ./support_view
import ./wall
import ./words

const beat = 100ms

// The scene has a row above it, and three below.
const rows = picture.rows + 4

const bar = Style { ..ink(235, 235, 235), background: :rgb(36, 38, 48) }
const caption = Style { ..ink(30, 30, 40), background: :rgb(255, 252, 240) }

const help = """
  Two crows have chosen an awkward ledge. You can't touch their nest,
  but you can leave them things, and fix three pegs to the wall.

  Hangers hook on pegs and each other. Twigs line the cup for the eggs.
  String lashes it all together. A gust strips what's held less firmly
  than it pulls, and whatever loses its last support falls. For a
  peanut, a crow will weave a piece that only rests or leans.

    ← →     walk            h t s   leave a hanger, a twig or string
    p       go to the wall  k       kick what's at your feet
    v       support view    f       fast forward
    Space   pause           ?       show this again
  At the wall:
    Enter   fix/pull a peg  w       offer a peanut, or withdraw it
    Tab     select the next piece to weave, or Shift-Tab the previous
  Once the spring is over:
    r       try it again    n       next spring, a hard one after a win

  Press Enter to play, or q to quit.
  """

pub fn show(edit app: App, palette: ColorSupport) {
  ui.with_size((width, height) => {
    if width < picture.columns or height < rows {
      return ui.text(
        "The game is paused until the terminal is at least {picture.columns} by {rows}."
      )
    }

    if ui.every("beat", beat) { app.beat() }
    ui.canvas((edit frame) => draw(edit frame, app, palette))
    if app.shows_help { help_dialog(edit app) } else { keys(edit app) }
  })

  if ui.is_pressed(:char('q')) { ui.quit() }
}

fn help_dialog(edit app: App) {
  ui.dialog("help", "The Coat Hanger Nest", width: :fixed(75), () => {
    ui.column(padding: (1, 0), () => ui.text(help))
    if ui.is_pressed(:enter)
        or ui.is_pressed(:escape)
        or ui.is_pressed(:char(' '))
        or ui.is_pressed(:char('?')) {
      app.shows_help = false
    }

    if ui.is_pressed(:char('q')) { ui.quit() }
  })
}

fn keys(edit app: App) {
  if ui.is_pressed(:char('?')) { app.shows_help = true }
  if ui.is_pressed(:char('v')) { app.shows_support = not app.shows_support }
  if app.spring.ending is not none {
    if ui.is_pressed(:char('n')) { app.next_spring() }
    if ui.is_pressed(:char('r')) { app.restart() }
    return
  }

  if ui.is_pressed(:left) { app.step(-1, 0) }
  if ui.is_pressed(:right) { app.step(1, 0) }
  if ui.is_pressed(:up) { app.step(0, -1) }
  if ui.is_pressed(:down) { app.step(0, 1) }
  if ui.is_pressed(:char('h')) { app.leave(:hanger) }
  if ui.is_pressed(:char('t')) { app.leave(:twig) }
  if ui.is_pressed(:char('s')) { app.leave(:string) }
  if ui.is_pressed(:char('k')) { app.kick() }
  if ui.is_pressed(:char('p')) or (app.is_at_wall and ui.is_pressed(:escape)) { app.toggle_wall() }
  if app.is_at_wall {
    if ui.is_pressed(:enter) { app.use_peg() }
    if ui.is_pressed(:tab) { app.select(1) }
    if ui.is_pressed(:tab, mods: :shift) { app.select(-1) }
    if ui.is_pressed(:char('w')) { app.use_peanut(piece_at_cursor(app)) }
  }

  if ui.is_pressed(:char(' ')) { app.is_paused = not app.is_paused }
  if ui.is_pressed(:char('f')) { app.is_fast = not app.is_fast }
}

// Where pieces share a cell, the one on top depends on the view and on all that it draws. So this
// paints the picture, which keeps w to the piece that's seen and described. It costs one more
// picture for each press.
fn piece_at_cursor(app: App) -> Size? { paint(app).piece_at(app.cursor) }

fn key_line(app: App) -> Text {
  if app.spring.ending is not none {
    kind = if app.is_next_hard() { " (hard)" } else { "" }
    "n next spring{kind}  r try this one again (seed {app.seed})  v support  q quit"
  } else if app.is_at_wall {
    "←↑↓→ move  Enter peg  Tab select  w offer a peanut  p back  v support  ? help"
  } else {
    "←→ walk  h hanger  t twig  s string  k kick  p pegs  v support  ? help"
  }
}

// The first of these that applies takes the status row.
fn status(app: App, under_cursor: Size?) -> Text {
  if app.spring.ending is some(ending) { return words.verdict(ending) }
  if app.messages.urgent() is some(message) { return message.text }
  if app.is_at_wall { return words.at_cursor(app.spring, app.cursor, under_cursor) }
  if words.advice_to_weave(app.spring) is some(advice) { return advice }
  if app.messages.at(:status_row) is some(routine) { return routine.text }
  words.other_advice(app.spring)
}

// Returns all that goes between the top row and the bottom three.
fn paint(app: App, palette: ColorSupport = :true_color) -> Picture {
  spring = app.spring
  selected = if spring.ending is none { app.selected } else { none }
  var painted = scene.draw(spring, app.beats, palette)
  if app.shows_support {
    support_view.draw(edit painted, spring, app.beats, selected)
  } else {
    for row, line in words.tries(spring) { painted.write(7, 1 + row, " {line} ", caption) }
    if selected is some(piece) { scene.draw_selected(edit painted, spring.site.pieces, piece) }
  }

  if app.is_at_wall and spring.ending is none { draw_cursor(edit painted, app) }
  draw_offer(edit painted, app)
  if app.messages.pushed_out() is some(news) {
    painted.write(0, wall.rows + 1, " {news.text} ", Style { ..caption, bold: true })
  } else if selected is some(piece) and spring.site.pieces.can_weave(piece) {
    painted.write(0, wall.rows + 1, " {words.preview(spring, piece)} ", caption)
  }

  if app.is_paused or (app.is_fast and spring.ending is none) {
    painted.write(70, 0, if app.is_paused { " PAUSED " } else { " FAST " }, caption)
  }

  painted
}

// The game is in the middle of a larger terminal.
fn draw(edit frame: Frame, app: App, palette: ColorSupport) {
  (left, top) = ((frame.columns - picture.columns) / 2, (frame.rows - rows) / 2)
  spring = app.spring
  painted = paint(app, palette)
  frame.put(left, top, spread(words.calendar(spring), words.gale_warning(spring)), Style {
    ..bar,
    bold: true,
  })

  painted.put_on(edit frame, left, top + 1)
  is_urgent = spring.ending is not none or app.messages.urgent() is not none
  frame.put(left, top + rows - 3, spread(status(app, painted.piece_at(app.cursor)), ""), Style {
    ..bar,
    color: :rgb(255, 224, 130),
    bold: is_urgent,
  })

  frame.put(left, top + rows - 2, spread(words.bag(spring), words.ledger(spring)), bar)
  frame.put(left, top + rows - 1, spread(key_line(app), ""), Style {
    ..bar,
    color: :rgb(160, 168, 186),
  })
}

// Returns a full row, with some text at each end.
fn spread(start: Str, end: Str) -> Text {
  " {start}".pad_end(picture.columns - 1 - end.char_count()) + end + " "
}

// Dots mark the edge of the site, inside which no peg can go.
fn draw_cursor(edit painted: Picture, app: App) {
  taken = Set.of(
    app.spring.site.surroundings().bodies.flat_map(((_, body)) => body.dots.map(dot => dot.cell()))
  )
  for row in 0..wall.rows {
    for column in 0..wall.columns {
      cell = Cell { column, row }
      is_edge = wall.is_in_site(cell)
        and [(-1, 0), (1, 0), (0, 1), (0, -1)].any(((right, down)) => {
          not wall.is_in_site(Cell { column: column + right, row: row + down })
        })

      if is_edge and not taken.has(cell) and not app.spring.site.ledge.covers(cell) {
        painted.write(column, row, "·", ink(150, 130, 110))
      }
    }
  }

  // The brackets stand clear of the selected piece, which has to be whole.
  for (bracket, step) in [("[", -1), ("]", 1)] {
    var cell = Cell { ..app.cursor, column: app.cursor.column + step }
    while app.selected is some(piece) and painted.piece_at(cell) == piece { cell.column += step }
    painted.write(cell.column, cell.row, bracket, Style { ..ink(230, 0, 90), bold: true })
  }
}

// The caption goes over the shops' signs, where it hides nothing that matters in either view.
fn draw_offer(edit painted: Picture, app: App) {
  spring = app.spring
  if spring.offer is some(piece) and spring.ending is none {
    painted.underline(spring.site.pieces.body(piece).dots)
    painted.write(0, wall.rows, " {words.offer(spring, piece)}".pad_end(wall.columns), caption)
  } else if app.messages.at(:offer_row) is some(news) {
    painted.write(0, wall.rows, " {news.text}".pad_end(wall.columns), Style {
      ..caption,
      bold: true,
    })
  }
}
