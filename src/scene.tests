import extra/tui { Frame }
import ./fixtures { bare_nest, hanging_nest, peg, pose, twig_on_a_hanger }
import ./pieces { Bird }
import ./readback {
  awning_colors, cat_color, cells_with, columns_in, crow_pixels, dotted, glyphs, my_color,
  shade_color, van_color,
}
import ./season { calm_with, left_alone, stocked, with_crows, with_street }
import ./street { Cat, Street }
import ./support { Cell }

fn frame_of(spring: Season, beats: Int) -> Frame {
  var frame = Frame.new((picture.columns, picture.rows))
  draw(spring, beats).put_on(edit frame, 0, 0)
  frame
}

fn text_of(spring: Season) -> Text { frame_of(spring, spring.ticks).text() }

pub fn color_of(pieces: Pieces, piece: Size) -> Color { style(Picture.new(), pieces, piece).color }

test "what's left in the street is drawn there" {
  var spring = Season(1)
  expect not text_of(spring).contains("∆")
  _ = spring.leave(:hanger)
  spring.walk(-10)
  expect text_of(spring).lines()[ground_row].char_list()[40] == '∆'
}

fn dotted_cells(spring: Season) -> List<Cell> {
  dotted(frame_of(spring, spring.ticks)).map(each => each.cell)
}

test "every dot of the nest is drawn, in the color of a piece that's in its cell" {
  site = hanging_nest()
  painted = draw(calm_with(site), 0)
  for (_, body) in site.surroundings().bodies {
    for dot in body.dots.filter(each => each.cell() != peg) {
      expect painted.piece_at(dot.cell()) is some(top)
        and painted.shows(dot, color_of(site.pieces, top))
    }
  }
}

test "what loses its peg is seen to fall, and then lies in the street" {
  var spring = calm_with(hanging_nest()), tops = List<Int>()
  _ = spring.pull_peg(peg)
  while spring.litter().is_empty() {
    tops.push(dotted_cells(spring).map(cell => cell.row).min() else panic("nothing is drawn"))
    _ = spring.tick()
  }

  expect tops.is_sorted() and tops[0] < wall.ledge_row < tops[tops.size - 1]
  expect dotted_cells(spring).is_empty() and text_of(spring).count("∆") == 2
}

test "a crow is seen with what it carries" {
  var spring = Season(0)
  _ = spring.leave(each(Kind.all))
  spring.walk(-20)
  while spring.site.pieces.all[0].place is :street(_) { _ = spring.tick() }
  expect dotted_cells(spring).size > 0
  expect dotted_cells(spring).all(cell => (cell.column - 40).abs() <= 5)
}

test "every hanger has a name of its own" {
  var pieces = Pieces.new()
  while pieces.leave(:twig, 0) { _ = pieces.leave(:hanger, 0) }
  names = Set.of(List.filled_by(pieces.all.size, at => name(pieces, at)))
  expect names.size == Kind.hanger.supply + 1
}

const three_piles: List<(Kind, Int)> = [(:hanger, 40), (:twig, 30), (:string, 20)]

test "a whole spring can be drawn, and ends with chicks in place of eggs" {
  set_time_limit(120s)
  var spring = stocked(0, piles: three_piles), has_shown_eggs = false
  while spring.ending is none {
    _ = spring.tick()
    if spring.ticks % 7 == 0 and text_of(spring).contains("●") { has_shown_eggs = true }
  }

  expect spring.ending is some(:hatched(_)) and has_shown_eggs and not text_of(spring).contains("●")
}

test "the cat and I are drawn where we are, wherever that is and whichever way we're going" {
  (facing, beats) = (each(-1, 1), each(0, 6))
  for player in 0..80 {
    at = (player * 7 + 3) % 80
    cat = Cat { at, goal: if facing < 0 { 0 } else { 79 } }
    frame = frame_of(with_street(Season(0), Street { player, facing, cat }), beats)
    expect cells_with(frame, 'O', my_color) == [Cell { column: player, row: 16 }]
    expect cells_with(frame, '█', my_color) == [Cell { column: player, row: 17 }]
    expect columns_in(frame, [my_color]).keys().all(column => (column - player).abs() <= 1)
    expect cells_with(frame, '.', cat_color) == [Cell { column: at, row: 19 }]
    expect columns_in(frame, [cat_color]).keys().all(column => -2 <= column - at <= 5)
  }
}

test "a piece is drawn just where it lies, wherever that is" {
  (kind, letter) = each((Kind.hanger, '∆'), (Kind.twig, '/'), (Kind.string, '~'))
  for spot in 0..80 {
    var spring = Season(0)
    spring.walk(spot - 40)
    _ = spring.leave(kind)
    spring.walk(if spot < 40 { 5 } else { -5 })
    expect cells_with(frame_of(spring, 0), letter, color_of(spring.site.pieces, 0))
      == [Cell { column: spot, row: 18 }]
  }
}

fn hidden_by(cover: street.Cover) -> Set<Int> {
  Set.of(
    List.filled_by(80, spot => spot).filter(spot => Street {}.obstacle(spot) == :hidden(cover))
  )
}

test "the van and the awning are drawn over just what they hide, in any weather" {
  spring = left_alone(Season(0), each(0, 4 * 120 + 30))
  frame = frame_of(spring, each(0, 3, 50))
  (van, awning) = (hidden_by(:van), hidden_by(:awning))
  expect columns_in(frame, [van_color]) == van and columns_in(frame, awning_colors) == awning

  // So is their shade on the ground, and the van's wheels and lettering go with it.
  ground = glyphs(frame).filter(each => each.cell.row == ground_row)
  shade = ground.filter(each => each.style.background == shade_color).map(each => each.cell.column)
  expect Set.of(shade) == van.union(awning)
  wheels = ground.filter(each => each.letter == '▀').map(each => each.cell.column)
  lettering =
    glyphs(frame).filter(each => each.style.background == van_color).map(each => each.cell.column)
  expect wheels.size == 4 and lettering.size == 4 and van.has_all(Set.of(wheels + lettering))
}

// A crow reaches 11 dots back from the tip of its beak, and two pixels above and below it.
fn is_part_of(bird: Crow, pixel: Dot) -> Bool {
  0 <= (bird.at.x - pixel.x) * bird.facing <= 11 and (pixel.y - bird.at.y / 2 * 2).abs() <= 4
}

// Each crow's beak is drawn just where it is, and there's no crow anywhere else.
fn expect_true_crows(frame: Frame, crows: [Crow]) {
  pixels = crow_pixels(frame)
  expect pixels.all(pixel => crows.any(bird => is_part_of(bird, pixel)))
  for bird in crows {
    expect pixels.any(pixel => is_part_of(bird, pixel))

    // Only its mate's load, or something that's falling, can be in front of it.
    tip = Dot { x: bird.at.x, y: bird.at.y / 2 * 2 }
    front = glyphs(frame).first_where(each => each.cell == tip.cell())?.letter
    expect pixels.has(tip) or front is some('⠁'..='⣿' | '●' | '*')
  }
}

test "each crow is drawn where it is, all spring, and on its perch once that's over" {
  set_time_limit(120s)
  var spring = stocked(each(0, 1), piles: three_piles), errands = Set<Text>()
  while spring.ending is none {
    if spring.ticks % 7 == 0 {
      expect_true_crows(frame_of(spring, spring.ticks), spring.crows)
      for bird in spring.crows { errands.add("{bird.errand}".cut('(').0) }
    }

    _ = spring.tick()
  }

  expect errands.size == 6
  expect_true_crows(frame_of(spring, 0), Bird.all.map(bird => Crow(bird)))
}

test "a crow and its load are drawn together, wherever it flies" {
  (bird, kind, facing) = (each(Bird.all), each(Kind.all), each(-1, 1))
  var site = bare_nest()
  _ = site.leave(kind, 20)
  site.pick_up(0, bird)
  for step in 0..23 {
    var crows = Bird.all.map(each => Crow(each))
    beak = Dot { x: 7 * step, y: 6 + step * 29 % 67 }
    crows[Int(bird)] = Crow { bird, at: beak, facing, errand: :carrying }
    spring = with_crows(calm_with(site), crows)
    expect_true_crows(frame_of(spring, step), crows)

    load = dotted_cells(spring).map(cell => shape.middle_of(cell).distance(beak))
    expect load.any(distance => distance <= 7) and load.all(distance => distance <= 15)
  }
}

test "a piece that's being tried doesn't hide a peg" {
  (bird, kind) = (each(Bird.all), each(Kind.all))
  var site = bare_nest(), crows = Bird.all.map(each => Crow(each))
  site.fix_peg(peg)
  _ = site.leave(kind, 20)
  site.pick_up(0, bird)
  on_the_peg = pose(70, 25, 70, 35)
  crows[Int(bird)].errand = :trying([on_the_peg], 0)
  spring = with_crows(calm_with(site), crows)
  expect text_of(spring).lines()[peg.row].char_list()[peg.column] == '◉'
  expect Set.of(dotted_cells(spring) + [peg])
    == Set.of(Body(kind, on_the_peg).dots.map(dot => dot.cell()))
}

fn lamp_in(spring: Season) -> List<(Cell, Char)> {
  glyphs(frame_of(spring, 0))
    .filter(each => each.style.color == :rgb(70, 76, 88))
    .map(each => (each.cell, each.letter))
}

test "a piece in a perched crow's beak doesn't hide the lamp" {
  var site = bare_nest()
  _ = site.leave(each(Kind.all), 20)
  site.pick_up(0, each(Bird.all))
  spring = left_alone(calm_with(site), each(0, 20 * 120))
  expect lamp_in(spring).size == 12 and lamp_in(spring) == lamp_in(Season(0))
  expect not dotted_cells(spring).is_empty()
}

test "a piece that's let go is seen to fall from the beak, however low that is, and lands below it" {
  (kind, letter) = each((Kind.hanger, '∆'), (Kind.twig, '/'), (Kind.string, '~'))
  beak = Dot { x: 130, y: each(10, 50, 66, 72) }
  var site = twig_on_a_hanger()
  _ = site.leave(kind, 65)
  site.pick_up(2, :hen)
  var spring =
    with_crows(calm_with(site), [Crow { bird: :hen, at: beak, errand: :carrying }, Crow(:cock)])

  // It starts just where it hung, though the crow hid some of it then.
  hanging = dotted_cells(spring)
  spring.toggle_offer(1)
  _ = spring.tick()
  expect Set.of(dotted_cells(spring)).has_all(Set.of(hanging))

  var tops = List<Int>(), has_reached_street = false
  while spring.litter().is_empty() {
    cells = dotted_cells(spring).filter(cell => cell.column >= wall.columns)
    expect cells.all(cell => (cell.column - 65).abs() <= 5)
    has_reached_street = cells.any(cell => cell.row >= ground_row - 1)
    tops.push(cells.map(cell => cell.row).min() else panic("nothing is drawn"))
    _ = spring.tick()
  }

  expect tops.is_sorted() and has_reached_street
  expect cells_with(frame_of(spring, 0), letter, color_of(site.pieces, 2))
    == [Cell { column: 65, row: 18 }]
}
