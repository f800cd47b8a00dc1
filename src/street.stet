// The neighborhood at street level: where a piece can be seen, and who keeps the crows away from
// it.
import random { Rng }
import ./nest { within_street }
import ./pieces { Spot, street_length }

// The row of the scene that things in the street stand on.
pub const ground_row = 18

// Crows can't see what's under these.
pub table Cover | first: Int | last: Int {
  awning        | 3          | 13
  van           | 49         | 59
}

// Crows won't land this many columns or fewer from the player or the cat.
const wary_distance = 4

const cat_flees_within = 3

pub table landmark(spot: Int) -> Str {
  0..=21  => "the laundry"
  22..=44 => "the bakery"
  45..=62 => "the curb"
  else    => "the park"
}

pub data Cat { at: Spot = 74, goal: Spot = 74, nap: Int = 250, is_fleeing: Bool = false }

// `facing` is 1 for east and -1 for west.
pub data Street { player: Spot = 40, facing: Int = -1, cat: Cat = Cat {} }

pub type Obstacle = hidden(Cover) | cat | player

// Returns why a crow wouldn't come for a piece at this spot.
pub fn Street.obstacle(self, spot: Spot) -> Obstacle? {
  if Cover.all.first_where(cover => cover.first <= spot <= cover.last) is some(cover) {
    return :hidden(cover)
  }

  if (spot - @cat.at).abs() <= wary_distance { return :cat }
  if (spot - @player).abs() <= wary_distance { :player } else { none }
}

pub fn Street.walk(edit self, steps: Int) {
  @player = within_street(@player + steps)
  @facing = steps.sign()
}

// The cat likes to nap on one of the `litter` spots, and bolts if the player comes close.
pub fn Street.prowl(edit self, litter: [Spot], edit rng: Rng) {
  edit cat = @cat
  if not cat.is_fleeing and (cat.at - @player).abs() <= cat_flees_within {
    cat.goal = if @player < street_length / 2 { street_length - 3 } else { 2 }
    (cat.nap, cat.is_fleeing) = (300, true)
  }

  if cat.at != cat.goal {
    if cat.is_fleeing or rng.chance(0.4) { cat.at += (cat.goal - cat.at).sign() }
  } else if cat.nap > 0 {
    (cat.nap, cat.is_fleeing) = (cat.nap - 1, false)
  } else {
    anywhere: Spot = rng.below(street_length)
    cat.goal = if rng.chance(0.6) { rng.choice(litter) else anywhere } else { anywhere }
    cat.nap = rng.between(80, 160)
  }
}

test "crows keep away from cover, the cat and the player" {
  street = Street {}
  expect street.obstacle(3) == :hidden(:awning) and street.obstacle(59) == :hidden(:van)
  expect street.obstacle(70) == :cat and street.obstacle(44) == :player
  expect street.obstacle(each(2, 14, 35, 45, 60, 69)) is none
}

test "the player stops at each end of the street" {
  var street = Street {}
  street.walk(100)
  expect street.player == 79 and street.facing == 1
  street.walk(-100)
  expect street.player == 0 and street.facing == -1
}

test "the cat bolts from the player, wherever they meet" (spot: Spot) {
  var street = Street { player: spot, cat: Cat { at: spot, goal: spot } }, rng = random.new(1)
  for _ in 0..80 { street.prowl([spot], edit rng) }
  expect street.obstacle(spot) != :cat
}
