// Paints a season: the nest, the crows, and whatever is in the street or on its way down there.
import colors { ColorSupport }
import extra/tui { Color, Style }
import ./crow { Crow }
import ./picture { Picture }
import ./pieces { Pieces }
import ./scenery { ink }
import ./season { Season, ticks_to_fall }
import ./shape { Body, Dot, Kind }
import ./street { ground_row }
import ./wall

// How long a gust stays in sight, in ticks.
const ticks_per_gust = 16

pub const eggshell = ink(0, 170, 170)

// Each hanger has its own color, so that it can be told from the rest.
table Paint | color: Color {
  red       | :rgb(210, 30, 30)
  blue      | :rgb(20, 70, 220)
  green     | :rgb(0, 135, 50)
  pink      | :rgb(230, 50, 150)
  orange    | :rgb(225, 105, 0)
  purple    | :rgb(125, 40, 190)
  teal      | :rgb(0, 135, 145)
  black     | :rgb(25, 25, 25)
  gold      | :rgb(175, 135, 0)
  navy      | :rgb(20, 35, 120)
  maroon    | :rgb(130, 15, 55)
  silver    | :rgb(105, 115, 130)
}

// A crow that faces east, in pixels. The tip of its beak is at the end of the middle row.
type Sprite = [Str; 5]
const standing: Sprite = ["", ".......###", "....########", "#########", "....#.#"]
const wings_up: Sprite = ["..###", "....###.##", "############", "....####", ""]
const wings_down: Sprite = ["", "........##", "############", "...#####", "..###"]

fn paint(pieces: Pieces, hanger: Size) -> Paint {
  Paint.all[pieces.all[..hanger].count(piece => piece.kind is :hanger)]
}

pub fn name(pieces: Pieces, piece: Size) -> Text {
  match pieces.all[piece].kind {
    :hanger => "the {paint(pieces, piece).name} hanger"
    :twig => "a twig"
    :string => "some string"
  }
}

// With 16 colors, twigs and string would be yellow, which hardly shows on a pale wall.
fn style(scene: Picture, pieces: Pieces, piece: Size) -> Style {
  color: Color = match pieces.all[piece].kind {
    :hanger => paint(pieces, piece).color
    :twig =>
      scene.pick(if piece % 2 == 0 { :rgb(104, 62, 26) } else { :rgb(128, 84, 36) }, of_16: :red)
    :string => scene.pick(:rgb(96, 112, 40), of_16: :green)
  }

  Style { color, bold: true }
}

table symbol(kind: Kind) -> Str {
  :hanger => "∆"
  :twig   => "/"
  :string => "~"
}

// `beats` times the animation, and is `App.beats`.
pub fn draw(spring: Season, beats: Int, palette: ColorSupport = :true_color) -> Picture {
  var scene = Picture.new(palette)
  scenery.draw(edit scene, spring.is_stormy(), beats)
  gust = if spring.gust is some((gust, since)) and spring.ticks < since + ticks_per_gust {
    gust
  } else {
    none
  }

  if spring.ending is none and spring.next_gale() is some(gale) {
    streaks = gust?.force else if spring.is_stormy() { 3 } else { 0 }
    scenery.draw_wind(edit scene, gale.peak.from.heading, streaks, beats)
  }

  draw_nest(edit scene, spring, gust?.force else 0)
  draw_fixtures(edit scene, spring, ink(96, 92, 100))
  draw_eggs(edit scene, spring, beats)
  draw_street(edit scene, spring, beats)
  for bird in spring.crows { draw_crow(edit scene, spring, bird, beats) }
  draw_falls(edit scene, spring)
  scene
}

// A piece that's barely holding on trembles. Hangers go on top, so that their colors show.
fn draw_nest(edit scene: Picture, spring: Season, force: Int) {
  pieces = spring.site.pieces
  for (piece, body) in spring.site.surroundings().bodies
      .sorted_by(((_, body)) => body.kind is :hanger) {
    shake = if pieces.hold(piece) <= force { (spring.ticks + piece) % 2 } else { 0 }
    scene.plot(body.dots.map(dot => dot.moved(shake, 0)), style(scene, pieces, piece))

    // Its label stays still, so that what the cursor says doesn't flicker.
    scene.label(body.dots, piece)
  }
}

pub fn draw_selected(edit scene: Picture, pieces: Pieces, piece: Size) {
  scene.highlight(pieces.body(piece).dots, piece, style(scene, pieces, piece))
}

pub fn draw_fixtures(edit scene: Picture, spring: Season, stone: Style) {
  ledge = spring.site.ledge
  scene.write(
    ledge.first,
    wall.ledge_row,
    "▜" + "▀".repeat(ledge.last - ledge.first - 1) + "▛",
    stone,
  )
  for peg in spring.site.pegs {
    scene.write(peg.column, peg.row, "◉", Style { ..stone, bold: true })
  }
}

pub fn draw_eggs(edit scene: Picture, spring: Season, beats: Int) {
  for at, place in spring.clutch.lying {
    if spring.ending is some(:hatched(_)) {
      scene.write(place.column, place.row, "█", ink(60, 56, 64))
      beak = if (beats / 3 + at) % 3 == 0 { "∧" } else { "V" }
      scene.write(place.column, place.row - 1, beak, Style { ..ink(225, 60, 70), bold: true })
    } else {
      scene.write(place.column, place.row, "●", Style { ..eggshell, bold: true })
    }
  }
}

// Pieces at one spot pile up, and a plus tops a pile that has more than can be shown.
fn draw_street(edit scene: Picture, spring: Season, beats: Int) {
  pieces = spring.site.pieces
  var heights = List.filled(picture.columns, 0)
  for (piece, spot) in spring.litter() {
    heights[spot] += 1
    if heights[spot] <= 3 {
      scene.write(
        spot,
        ground_row + 1 - heights[spot],
        symbol(pieces.all[piece].kind),
        style(scene, pieces, piece),
      )
    } else {
      scene.write(spot, ground_row - 3, "+", ink(40, 40, 44))
    }
  }

  cat = spring.street.cat
  tail = if beats / 6 % 2 == 0 { "~" } else { "-" }
  fur = Style { ..ink(255, 190, 110), bold: true }
  scene.write(
    cat.at - 2,
    ground_row + 1,
    if cat.goal < cat.at { "=^.^=__{tail}" } else { "=^.^={tail}" },
    fur,
  )

  you = Style { ..ink(20, 60, 160), bold: true }
  scene.stamp(
    spring.street.player - 1,
    ground_row - 2,
    [" O", if spring.street.facing < 0 { "─█\\" } else { "/█─" }, "/ \\"],
    you,
  )
}

fn draw_crow(edit scene: Picture, spring: Season, bird: Crow, beats: Int) {
  is_over = spring.ending is not none
  beak = if is_over { crow.perch(bird.bird) } else { bird.at }
  facing = if is_over { -1 } else { bird.facing }
  is_perched = beak == crow.perch(bird.bird)
  if spring.site.pieces.carried_by(bird.bird) is some(piece) {
    kind = spring.site.pieces.all[piece].kind
    trying = if is_over { none } else { bird.tried().last() }
    in_sight = Body(kind, trying else crow.carried(kind, beak)).dots.filter(dot => {
      is_behind_peg = trying is not none and spring.site.pegs.has(dot.cell())
      is_behind_lamp = is_perched and scenery.has_lamp_in(dot.cell())
      not is_behind_peg and not is_behind_lamp
    })

    scene.plot(in_sight, style(scene, spring.site.pieces, piece))
  }

  is_standing = is_perched or bird.errand is :sitting(_) and beak.distance(wall.heart) <= 6
  sprite = if is_standing { standing } else { flapping(bird, beats) }
  draw_sprite(edit scene, sprite, beak, facing, ink(18, 18, 26))
}

// The support view paints over the crows, but one that's weaving has to be seen there too.
pub fn draw_weaver(edit scene: Picture, spring: Season, beats: Int, feathers: Style) {
  for bird in spring.crows {
    if bird.errand is :weaving(_) and spring.ending is none {
      draw_sprite(edit scene, flapping(bird, beats), bird.at, bird.facing, feathers)
    }
  }
}

fn flapping(bird: Crow, beats: Int) -> Sprite {
  if (beats / 2 + Int(bird.bird)) % 2 == 0 { wings_up } else { wings_down }
}

fn draw_sprite(edit scene: Picture, sprite: Sprite, beak: Dot, facing: Int, feathers: Style) {
  for row, line in sprite {
    for column, pixel in line.bytes {
      if pixel == '#' {
        scene.pixel(beak.moved((column - 11) * facing, 2 * (row - 2)), feathers)
      }
    }
  }
}

// Things fall faster as they go, while the wind carries them sideways at a steady rate.
fn draw_falls(edit scene: Picture, spring: Season) {
  pieces = spring.site.pieces
  for fall in spring.falls {
    age = spring.ticks - fall.since
    match fall.what {
      :piece(piece, from) => if pieces.all[piece].place is :street(spot) {
        (start, end) = (from.middle(), crow.on_the_ground(spot))
        right = start.toward(end, age, ticks_to_fall).x - start.x

        // A piece that hung from a low beak is as far down as it can go, and mustn't rise.
        down = max(start.toward(end, age * age, ticks_to_fall * ticks_to_fall).y - start.y, 0)
        scene.plot(
          Body(pieces.all[piece].kind, from.moved(right, down)).dots,
          style(scene, pieces, piece),
        )
      }
      :egg(from) => {
        row = from.row + (ground_row - from.row) * age * age / (ticks_to_fall - 1).pow(2)
        scene.write(from.column, row, if row == ground_row { "*" } else { "●" }, eggshell)
      }
    }
  }
}
