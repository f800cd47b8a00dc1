// The parts of the scene that no rule depends on moving: the sky, the buildings and the park.
import extra/tui { Color, Style }
import ./picture { Picture }
import ./street { Cover, ground_row }
import ./support { Cell }
import ./wall

const bright_white: Color = :numbered(15)

pub fn ink(red: u8, green: u8, blue: u8) -> Style { Style { color: :rgb(red, green, blue) } }

// `beats` times the animation, and is `App.beats`.
pub fn draw(edit scene: Picture, is_stormy: Bool, beats: Int) {
  sky(edit scene, is_stormy, beats)
  building(edit scene, is_stormy)
  park(edit scene, is_stormy and beats / 3 % 2 == 0)
  scene.fill(0, ground_row + 1, picture.columns, 1, :rgb(110, 110, 116))
  scene.write(0, ground_row + 1, "▔".repeat(picture.columns), Style {
    color: scene.pick(:rgb(70, 70, 76), of_16: :black),
  })
}

fn sky(edit scene: Picture, is_stormy: Bool, beats: Int) {
  for row in 0..picture.rows {
    haze = u8(row * 2)
    paper: Color = if is_stormy {
      scene.pick(:rgb(140 + haze, 150 + haze, 168 + haze), of_16: :white)
    } else {
      :rgb(170 + haze, 208 + haze, 245)
    }

    scene.fill(0, row, picture.columns, 1, paper)
  }

  white = if is_stormy { ink(104, 112, 130) } else { ink(255, 255, 255) }
  scene.stamp(32 + (beats / 25 + 16) % 50, 0, ["   ▄▄██▄▄", "▄██████████▄"], white)
  scene.stamp(36 + (beats / 40 + 34) % 46, 2, ["  ▄▄▄", "▀▀▀▀▀▀▀▀"], white)
}

fn building(edit scene: Picture, is_stormy: Bool) {
  plaster: Color = if is_stormy { :rgb(208, 202, 192) } else { :rgb(244, 234, 214) }
  scene.fill(0, 0, wall.columns, wall.rows, scene.pick(plaster, of_16: bright_white))
  scene.write(0, 0, "▀█".repeat(23).first_bytes(3 * wall.columns), ink(176, 96, 72))
  for (column, row) in [(1, 2), (37, 1), (2, 11), (38, 12)] {
    scene.stamp(
      column,
      row,
      ["┴┬─┴┬", " ┴─┬┴"],
      if is_stormy { ink(188, 178, 164) } else { ink(222, 204, 178) },
    )
  }

  shop(edit scene, 0, 22, "LAUNDRY", :rgb(62, 110, 150))
  shop(edit scene, 22, 23, "BAKERY", :rgb(150, 78, 62))
  scene.stamp(15, 15, ["╭───╮", "│(o)│"], ink(120, 140, 160))
  scene.stamp(25, 15, ["╭────────╮    ╭──╮", "╰─∩─∩─∩──╯    │ .│"], ink(170, 130, 90))

  width = Cover.awning.last - Cover.awning.first + 1
  scene.fill(Cover.awning.first, 16, width, 3, :rgb(176, 172, 168))
  for at in 0..width {
    stripe = if at % 2 == 0 { ink(200, 60, 60) } else { ink(255, 255, 255) }
    scene.stamp(Cover.awning.first + at, 15, ["█", "▀"], stripe)
  }
}

fn shop(edit scene: Picture, column: Int, width: Int, name: Str, sign: Color) {
  scene.fill(column, wall.rows, width, 1, sign)
  scene.write(column + (width - name.size) / 2, wall.rows, name, Style {
    ..ink(255, 250, 235),
    bold: true,
  })

  scene.fill(column, wall.rows + 1, width, ground_row - wall.rows, :rgb(226, 220, 210))
}

// The top of the street lamp's post. Its arm reaches three columns to the west.
const lamp = Cell { column: 62, row: 10 }

pub fn has_lamp_in(cell: Cell) -> Bool {
  is_arm = cell.row == lamp.row and lamp.column - 3 <= cell.column <= lamp.column
  is_arm or (cell.column == lamp.column and lamp.row < cell.row <= ground_row)
}

fn park(edit scene: Picture, is_swaying: Bool) {
  scene.write(lamp.column - 3, lamp.row, "▛▀▀", ink(70, 76, 88))
  for row in lamp.row..=ground_row { scene.write(lamp.column, row, "▌", ink(70, 76, 88)) }

  for row in 11..=ground_row { scene.write(72, row, "▐▌", ink(116, 84, 58)) }
  sway = if is_swaying { 1 } else { 0 }
  crown = ["    ▄▄████▄▄", " ▄███████████▄", "███████████████", "▀█████████████▀", "  ▀▀██▀██▀██▀"]
  scene.stamp(65 + sway, 7, crown, ink(104, 168, 92))
  for (column, row) in [(69, 8), (74, 8), (67, 9), (72, 9), (77, 9), (70, 10), (75, 10)] {
    scene.write(column + sway, row, "*", Style {
      ..ink(255, 214, 228),
      background: :rgb(104, 168, 92),
    })
  }

  van = Cover.van.first
  scene.stamp(van, 15, ["  ▄▄▄▄▄▄▄▄▄", "▄▛ ████████", "███████████"], ink(232, 178, 50))
  scene.write(van + 5, 16, "POST", Style { ..ink(110, 70, 20), background: :rgb(232, 178, 50) })
  scene.fill(van, ground_row, Cover.van.last - van + 1, 1, :rgb(176, 172, 168))
  scene.stamp(van, ground_row, [" ▀▀     ▀▀"], ink(40, 40, 44))
}

// Streaks that cross the whole scene. `heading` is 1 for a wind that blows east, and -1 for west.
pub fn draw_wind(edit scene: Picture, heading: Int, streaks: Int, beats: Int) {
  for streak in 0..streaks {
    column = (streak * 37 + heading * beats * (4 + streak % 3)).floor_mod(picture.columns + 8) - 4
    scene.write(column, 1 + streak * 5 % 13, "─~──", ink(96, 120, 156))
  }
}
