// The shapes of the pieces, as dots. A character cell is 2 dots wide and 4 tall, as in braille.
import ./support { Cell }

pub data Dot { x: Int, y: Int }

// `supply` is how many there are in one spring.
pub table Kind | supply: Size {
  hanger       | 12
  twig         | 18
  string       | 6
}

// The two ends of a twig or a string, or a hanger's hook and the middle of its bar.
pub data Pose { from: Dot, to: Dot }

// A piece in one position.
pub data Body { kind: Kind, pose: Pose, dots: List<Dot> }

// An outline is strokes through points. Each point is how far it is along the pose and how far to
// one side, in tenths of the pose's length.
table outline(kind: Kind) -> List<List<(Int, Int)>> {
  :hanger => [[(2, -2), (0, -1), (0, 1), (2, 1), (4, 0), (10, -9), (10, 9), (4, 0)]]
  :twig   => [[(0, 0), (10, 0)], [(6, 0), (8, 2)]]
  :string => [[(0, 0), (3, 1), (7, -1), (10, 0)]]
}

pub fn Dot.moved(self, right: Int, down: Int) -> Dot { Dot { x: @x + right, y: @y + down } }

// Counts a diagonal step as one.
pub fn Dot.distance(self, other: Dot) -> Int { max((@x - other.x).abs(), (@y - other.y).abs()) }

pub fn Dot.cell(self) -> Cell { Cell { column: @x.floor_div(2), row: @y.floor_div(4) } }

pub fn middle_of(cell: Cell) -> Dot { Dot { x: cell.column * 2, y: cell.row * 4 + 1 } }

// Returns the dot that's `done` parts in `total` of the way to `other`.
pub fn Dot.toward(self, other: Dot, done: Int, total: Int) -> Dot {
  @moved(rounded((other.x - @x) * done, total), rounded((other.y - @y) * done, total))
}

fn rounded(amount: Int, divisor: Int) -> Int { (2 * amount + divisor).floor_div(2 * divisor) }

pub fn Pose.moved(self, right: Int, down: Int) -> Pose {
  Pose { from: @from.moved(right, down), to: @to.moved(right, down) }
}

pub fn Pose.middle(self) -> Dot { @from.toward(@to, 1, 2) }

fn Pose.point(self, along: Int, aside: Int) -> Dot {
  (right, down) = (@to.x - @from.x, @to.y - @from.y)
  @from.moved(rounded(right * along + down * aside, 10), rounded(down * along - right * aside, 10))
}

pub fn Body.new(kind: Kind, pose: Pose) -> Body {
  var dots = List<Dot>()
  for stroke in outline(kind) {
    corners = stroke.map(((along, aside)) => pose.point(along, aside))
    for at in 1..corners.size {
      steps = max(corners[at - 1].distance(corners[at]), 1)
      for step in 0..=steps {
        _ = dots.push_unique(corners[at - 1].toward(corners[at], step, steps))
      }
    }
  }

  Body { kind, pose, dots }
}

// The column of dots that it balances on.
pub fn Body.balance_point(self) -> Int { rounded(@dots.sum(dot => dot.x), @dots.size) }

pub fn Body.is_near(self, spot: Dot, reach: Int) -> Bool {
  @dots.any(dot => dot.distance(spot) <= reach)
}

test "a hanger looks like one" {
  body = Body(:hanger, Pose { from: Dot { x: 9, y: 0 }, to: Dot { x: 9, y: 10 } })
  rows = List.filled_by(11, y => {
    List.filled_by(19, x => if body.dots.has(Dot { x, y }) { "#" } else { "." }).join("")
  })

  expect rows == [
    "........###........",
    "........#.#........",
    ".......#..#........",
    "..........#........",
    ".........#.........",
    ".......##.##.......",
    "......#.....#......",
    "....##.......##....",
    "...#...........#...",
    ".##.............##.",
    "###################",
  ]
  expect body.balance_point() == 9
}

test "a piece has the same shape wherever it is" (kind: Kind, x: i8, y: i8, right: i8, down: i8) {
  pose = Pose { from: Dot { x: 0, y: 0 }, to: Dot { x: x / 4, y: y / 4 } }
  moved = Body(kind, pose).dots.map(dot => dot.moved(right, down))
  expect Body(kind, pose.moved(right, down)).dots == moved
}
