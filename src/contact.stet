// Works out from their shapes where a piece fits, and which joints it makes there.
import ./shape { Body, Dot, middle_of }
import ./support { Cell, Grip, Holder, Joint }
import ./wall { Ledge }

// How far from its balance point, in dots, a piece can be propped without tipping.
const balance_margin = 2

// Everything that a piece could touch. `bodies` has the pieces in the nest, by their numbers.
pub data Surroundings { ledge: Ledge, pegs: List<Cell>, bodies: List<(Size, Body)> }

pub spec fn Surroundings.has(self, holder: Holder) -> Bool {
  match holder {
    :ledge => true
    :peg(cell) => @pegs.has(cell)
    :piece(piece) => any (each, _) in @bodies { each == piece }
  }
}

// Pieces can cross, since the nest has depth, but a crow can't force one into a solid tangle.
pub fn Surroundings.has_room_for(self, body: Body) -> Bool {
  is_clear = body.dots.all(dot => {
    wall.is_on_wall(dot.cell()) and not @ledge.covers(dot.cell()) and not wall.is_in_cup(dot)
  })

  is_clear
    and 3 * body.dots.count(dot => @bodies.any(((_, other)) => other.dots.has(dot)))
      <= body.dots.size
}

// Returns each thing that could hold a piece, with its dots.
fn Surroundings.holders(self) -> List<(Holder, List<Dot>)> {
  claim every (holder, _) in result { @has(holder) }

  ledge_dots = List.filled_by(2 * (@ledge.last - @ledge.first + 1), at => {
    Dot { x: 2 * @ledge.first + at, y: wall.ledge_top }
  })

  var found: List<(Holder, List<Dot>)> = [(:ledge, ledge_dots)]
  for peg in @pegs {
    dot = middle_of(peg)
    found.push((:peg(peg), [dot, dot.moved(1, 0), dot.moved(0, 1), dot.moved(1, 1)]))
  }

  for (piece, body) in @bodies { found.push((:piece(piece), body.dots)) }
  found
}

// Whether anything would take some of this piece's weight, even if it then tipped off.
pub fn Surroundings.is_touched_by(self, body: Body) -> Bool {
  @holders().any(((holder, dots)) => grip_on(body, holder, dots) is not none)
}

// Returns the joints that would hold this piece up, or no joints if it would tip off them.
pub fn Surroundings.joints_under(self, piece: Size, body: Body) -> List<Joint> {
  claim every joint in result { joint.piece == piece and @has(joint.holder) }
  claim every joint in result { joint.grip is not :woven }

  var joints = List<Joint>(), props = List<Int>()
  for (holder, dots) in @holders() {
    grip = grip_on(body, holder, dots) else continue
    joints.push(Joint { piece, holder, grip })
    props.append(propped_at(body, dots))
  }

  is_fastened = joints.any(joint => joint.grip is :hooked | :tied)
  if is_fastened or is_balanced(body, props) { joints } else { [] }
}

// Returns the joints by which this piece would help to hold up those that are already there.
pub fn Surroundings.joints_over(self, piece: Size, body: Body) -> List<Joint> {
  claim every joint in result { joint.grip is not :woven }

  @bodies.filter_map(((number, other)) => {
    is_lashed = body.kind is :string and body.dots.any(dot => other.is_near(dot, 1))
    grip: Grip = if is_lashed { :tied } else { try grip_on(other, :piece(piece), body.dots) }
    Joint { piece: number, holder: :piece(piece), grip }
  })
}

// Returns how `body` is held by a holder that's made of these dots. The ledge has nothing to catch
// a hook or a knot, and a hook that's below its own bar catches nothing.
fn grip_on(body: Body, holder: Holder, dots: [Dot]) -> Grip? {
  // Nothing is held across a gap.
  claim if result is not none {
    any own in body.dots {
      any dot in dots { -1 <= dot.x - own.x <= 1 and -1 <= dot.y - own.y <= 1 }
    }
  }

  if holder is not :ledge {
    (from, to) = (body.pose.from, body.pose.to)
    if body.kind is :hanger and from.y <= to.y and catches(body, from, dots) { return :hooked }
    if body.kind is :string and (catches(body, from, dots) or catches(body, to, dots)) {
      return :tied
    }
  }

  props = propped_at(body, dots)
  if props.is_empty() or body.kind is :string { return none }
  if is_balanced(body, props) { :resting } else { :leaning }
}

// Whether this end of the body touches one of `dots`. It isn't enough to be next to `end`, which
// rounding can leave just off a slanted hanger's wire.
fn catches(body: Body, end: Dot, dots: [Dot]) -> Bool {
  dots.any(dot => dot.distance(end) <= 1 and body.is_near(dot, 1))
}

// Returns the columns of dots at which one of `dots` is just under the body.
fn propped_at(body: Body, dots: [Dot]) -> List<Int> {
  body.dots
    .filter(own => dots.any(dot => dot.y == own.y + 1 and (dot.x - own.x).abs() <= 1))
    .map(own => own.x)
}

fn is_balanced(body: Body, props: [Int]) -> Bool {
  point = body.balance_point()
  props.any(x => x <= point + balance_margin) and props.any(x => x >= point - balance_margin)
}
