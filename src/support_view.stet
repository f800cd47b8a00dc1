// The support view, which paints over the scene to show what's holding up the eggs.
part support_view/survey, support_view/panel

import extra/tui { Color, Style }
import ./eggs { KeyHanger }
import ./picture { Picture }
import ./scene
import ./scenery { ink }
import ./season { Forecast, Season }
import ./shape { Body, Dot }
import ./street
import ./support { Cell, Joint }
import ./wall
import ./words

const danger = Style { ..ink(255, 80, 80), italic: true }

// Each piece is in one layer, and they're drawn in this order. They differ in more than color, so
// that they can be told apart under NO_COLOR.
table Layer     | style: Style {
  safe          | Style { ..ink(70, 150, 120), dim: true }
  at_risk       | danger
  chain         | ink(255, 255, 255)
  chain_at_risk | Style { ..danger, bold: true }
  key_hanger    | Style { ..ink(255, 215, 0), bold: true }
}

fn paper(painted: Picture) -> Color { painted.pick(:rgb(14, 26, 52), of_16: :black) }

pub fn draw(edit painted: Picture, spring: Season, beats: Int, selected: Size? = none) {
  survey = Survey(spring)
  bodies = spring.site.surroundings().bodies

  painted.fill(0, 0, picture.columns, wall.rows, paper(painted))
  for layer in Layer.all {
    draw_layer(edit painted, bodies.filter(((piece, _)) => survey.layer_of(piece) == layer), layer)
  }

  feathers = Style { color: painted.pick(:rgb(140, 150, 180), of_16: :white) }
  scene.draw_weaver(edit painted, spring, beats, feathers)
  scene.draw_fixtures(edit painted, spring, ink(170, 185, 215))
  for place in survey.places { painted.write(place.column, place.row, "○", scene.eggshell) }

  scene.draw_eggs(edit painted, spring, beats)
  draw_panel(edit painted, spring, survey)
  draw_legend(edit painted)

  // Only the selected piece may come after this. The key hanger stays gold, since the panel says if
  // it would fall.
  in_red = bodies.filter(((piece, _)) => survey.layer_of(piece) is :at_risk | :chain_at_risk)
  uncover(edit painted, in_red)
  if selected is some(piece) {
    painted.highlight(
      spring.site.pieces.body(piece).dots,
      piece,
      in_legend(survey.layer_of(piece)).style,
    )
  }
}

fn dots_of(bodies: [(Size, Body)]) -> List<Dot> { bodies.flat_map(((_, body)) => body.dots) }

// A cell has one color. So each layer gets its cells to itself, which lets its shapes show, and
// keeps a safe piece from taking on the color of one that's at risk.
fn draw_layer(edit painted: Picture, bodies: [(Size, Body)], layer: Layer) {
  painted.plot_alone(dots_of(bodies), layer.style)
  for (piece, body) in bodies { painted.label(body.dots, piece) }
}

// If one of these pieces can't be seen to be at risk, this gives its cells back to them.
fn uncover(edit painted: Picture, at_risk: [(Size, Body)]) {
  red = Layer.at_risk.style.color
  hidden = at_risk.filter(((_, body)) => not body.dots.any(dot => painted.shows(dot, red)))
  cells = Set.of(dots_of(hidden).map(dot => dot.cell()))
  parts = at_risk.map(((piece, body)) => {
    (piece, Body { ..body, dots: body.dots.filter(dot => cells.has(dot.cell())) })
  })

  draw_layer(edit painted, parts, :at_risk)
}

// The legend has one entry for all that's at risk, in a chain or not.
fn in_legend(layer: Layer) -> Layer {
  if layer is :chain_at_risk { :at_risk } else { layer }
}

fn draw_legend(edit painted: Picture) {
  painted.write(2, 0, "⣿ key hanger", Layer.key_hanger.style)
  painted.write(16, 0, "⣿ chain", Layer.chain.style)
  painted.write(25, 0, "⣿ safe", Layer.safe.style)
  painted.write(33, 0, "⣿ at risk", Layer.at_risk.style)
}
