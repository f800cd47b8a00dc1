// The wall, with its ledge and the place that the crows have chosen for their nest.
import random { Rng }
import ./shape { Dot, middle_of }
import ./support { Cell }

pub const columns = 45
pub const rows = 14

pub const ledge_row = 10
pub const ledge_top = ledge_row * 4

// The middle of the cup, level with its rim.
pub const heart = Dot { x: 44, y: 20 }

// The lowest row of dots in the cup.
pub const cup_floor = 31

// The places around the cup that the crows try to fill, from the left rim to the right one.
pub const marks = [
  Dot { x: 27, y: 19 },
  Dot { x: 27, y: 25 },
  Dot { x: 31, y: 31 },
  Dot { x: 38, y: 34 },
  Dot { x: 44, y: 34 },
  Dot { x: 50, y: 34 },
  Dot { x: 57, y: 31 },
  Dot { x: 61, y: 25 },
  Dot { x: 61, y: 19 },
]

// The ledge's first and last columns.
pub data Ledge { first: Int, last: Int }

// The ledge is always too short, and off to one side.
pub fn awkward_ledge(edit rng: Rng) -> Ledge {
  middle = heart.cell().column
  (near, far) = (rng.between(-1, 2), rng.between(8, 10))
  if rng.chance(0.5) {
    Ledge { first: middle - far, last: middle - near }
  } else {
    Ledge { first: middle + near, last: middle + far }
  }
}

pub fn Ledge.covers(self, cell: Cell) -> Bool {
  cell.row == ledge_row and @first <= cell.column <= @last
}

pub fn is_on_wall(cell: Cell) -> Bool { 0 <= cell.column < columns and 0 <= cell.row < rows }

// The crows keep the cup, and the way down into it, clear.
pub fn is_in_cup(dot: Dot) -> Bool {
  dot.y <= cup_floor and (dot.x - heart.x).abs() <= min(13, 8 + cup_floor - dot.y)
}

// The bowl that the nest will fill, which is the crows' even while it's empty.
pub fn is_in_site(cell: Cell) -> Bool {
  dot = middle_of(cell)
  (across, down) = (dot.x - heart.x, max(dot.y - heart.y, 0))
  dot.y >= heart.y - 4 and across * across * 2 + down * down * 3 <= 1200
}

test "the marks are in the site, and just outside the cup" {
  for mark in marks {
    expect is_in_site(mark.cell()) and not is_in_cup(mark)
    expect is_in_cup(mark.toward(heart, 1, 3))
  }
}

test "the ledge is never under both sides of the cup" (seed: u32) {
  var rng = random.new(seed)
  ledge = awkward_ledge(edit rng)
  under = marks.map(mark => ledge.covers(Cell { column: mark.cell().column, row: ledge_row }))
  expect under[2] != under[6]
}
