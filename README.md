# The Coat Hanger Nest

Two city crows have chosen an awkward ledge. You can't touch their nest, but you can leave hangers, twigs and string in the street, and fix three pegs to the wall. They fetch each piece, try it in five positions, and keep the one that holds best. Then the gales come. A spring lasts about four minutes, and you win if an egg hatches.

    stet build
    tmp/main             # a new spring
    tmp/main --seed 3    # the same ledge and weather each time

It needs a terminal of at least 80 by 24, with a font that has braille dots.

| Key | What it does |
|-|-|
| ← → | Walk along the street |
| h, t, s | Leave a hanger, a twig or string. Step away, or the crows won't land |
| k | Kick what's at your feet, as when it's hidden under the van or the awning |
| p | Go to the wall, or back. There the arrows move a cursor, which describes the piece under it, and Enter fixes or pulls a peg |
| v | The support view: the chains under the eggs, the stolen hanger that matters most, and the pieces and eggs that would fall by the end of the next gale |
| Space, f | Pause, fast forward |
| n, r | Once it's over, play the next spring or retry this one |
| ?, q | Help, quit |

Each piece has a *hold*, which is the strongest gust that it can stand in the open. Try a peg close to each side of the nest and one below. Leave hangers first for a frame, then twigs to line the cup, and string to lash it together.

## What's proved
- Each piece is in just one place: the street, a beak or the nest. No move loses a piece or changes its kind, and a beak holds one at most.
- Every piece in the nest has a chain of joints that ends at the ledge or a peg. When pieces or a peg are torn out, just those pieces and the ones left with no chain fall.
- A crow that finishes with a piece keeps a position that it tried, with a hold that no other try beats. It drops the piece only if none holds, and it moves no other piece.
- A gust doesn't pick out a piece whose hold is at least its force.
- Walking, leaving, kicking and fixing a peg don't add, move or remove a piece in the nest. There are three pegs at most, and none is inside the nest's outline.
- When the eggs are checked, just those with no piece under them fall.

## What's only tested
- That the positions a crow chooses among are the ones you saw it try.
- Which joints two shapes make, that a joint's peg is really there, the size of a hold, and which pieces are under an egg. The proofs take these as given.
- That gusts do strip poorly held pieces, and that the eggs are checked after every gust or pulled peg.
- That the support view names the right hanger. The test tears each one out, and counts the eggs that fall.
- That the forecast is right. All through twelve springs, the test reads the view, plays on with the crows at rest, and compares what falls.
- The crows' searching, the cat, the calendar, the keys and the drawing. Whole springs are played with random moves, and the rules are checked at every tick.

It's checked at run time that a piece enters the nest only from a beak, and a beak only from the street. The compiler checks that working out the forecast and drawing it can't change the spring.
