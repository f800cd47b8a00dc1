# The Coat Hanger Nest

Two city crows have chosen an awkward ledge. You can't touch their nest, but you can leave hangers, twigs and string in the street, and fix three pegs to the wall. They fetch each piece, try it in five positions, and keep the one that holds best. Then the gales come, and you have three peanuts to pay a crow to weave a loose piece tight. A spring lasts about four minutes, and you win if an egg hatches.

    stet build
    tmp/main             # a new spring
    tmp/main --seed 3    # the same ledge and weather each time
    tmp/main --hard      # every gust is 1 stronger

It needs a terminal of at least 80 by 24, with a font that has braille dots.

| Key | What it does |
|-|-|
| ← → | Walk along the street |
| h, t, s | Leave a hanger, a twig or string. Step away, or the crows won't land |
| k | Kick what's at your feet, as when it's hidden under the van or the awning |
| p | Go to the wall, or back. There the arrows move a cursor, which describes the piece under it, and Enter fixes or pulls a peg. If the peg holds a piece, the first Enter only warns you |
| Tab, Shift-Tab | At the wall, select the next or previous piece that has something to weave, those at risk first, and see its hold and the forecast if it were woven |
| w | At the wall, offer a peanut for weaving the piece at the cursor, or withdraw the offer |
| v | The support view: the chains under the eggs, the stolen hanger that matters most, and the pieces and eggs that would fall by the end of the next gale |
| Space, f | Pause, fast forward |
| n, r | Once it's over, play the next spring or retry this one. After a win or a hard spring, the next is hard |
| ?, q | Help, quit |

Each piece has a *hold*, which is the strongest gust that it can stand in the open. Try a peg close to each side of the nest and one below. Leave hangers first for a frame, then twigs to line the cup, and string to lash it together. Weaving makes a piece's rests and leans as tight as a hook, except on the ledge. The nearer crow takes the job, and lets go of what it's carrying, unless it has already tried a position that holds. It still has to get there and work for 2 seconds, so ask before the gale.

## Limits
- An offer late in a laying day can cost that day's egg, since the hen doesn't lay while she has the job.
- A weave can take 9 seconds or more, which the preview doesn't allow for.
- q quits at once, with nothing saved.

## What's proved
The numbers are those of the rules in NOTES.md.

1. Each piece is in just one place: the street, a beak or the nest. No move or tick loses a piece or changes its kind, and a beak holds one at most. The only new piece is the one that you leave at your feet.
2. After every move and tick, each piece in the nest has a chain of joints that ends at the ledge or at a peg that's really there, and each egg has a piece just under it. Nothing is built where the eggs go, or over them.
3. A gust tears out just the pieces that it pulls harder than they're held, with holds and shelter as NOTES.md gives them. After a gust or a pulled peg, just what still has a chain stays, and just the eggs with nothing under them fall. In a tick, the crows may weave the offered piece and add to the nest, then any gust that's due strikes, and nothing else happens to it. So a piece stays if all of one chain under it can stand the gust.
4. A crow that finishes with a piece keeps one of the positions that it tried, with a hold that no other try beats. A try's hold follows from its joints as NOTES.md says, and the piece really gets those joints. The crow drops the piece only if none holds, and it moves no other piece. That goes for a crow that breaks off to weave as well. Which tries it has made by then is only tested.
5. A piece enters the nest only during a tick, from the beak of a crow that had it before that tick. Walking, leaving, kicking, offering a peanut and fixing a peg don't add, move or remove a piece in the nest. Only you fix or pull a peg, there are three at most, and none is inside the nest's outline.
6. The hanger that's picked for the support view is the first by the order in NOTES.md, among all that are in any of the eggs' tightest chains, and none is picked only if there's none. The number of eggs that would fall without it is right, and no other hanger would drop more. If it would drop none, it's right about whether every egg would have as tight a chain without it. The chain that's found under an egg is real, none is tighter, and it goes through the hanger that's asked for if any that's as tight does.
7. If no piece is added or woven and no peg is pulled, no piece that's left out of the forecast falls by the end of that gale, even if the hen lays. If the spring lasts until then, or no more eggs could be laid when you looked, every piece in it falls. If no egg is laid either, just as many eggs fall as it said. That holds whatever else you, the crows and the cat do. The forecast is also right about whether the spring would end first with no new egg.
8. That looking changes nothing needs no proof, since the compiler checks it, as below.
9. A joint is woven only in a tick in which a crow finishes its work on the offered piece. Each such tick costs one peanut, and nothing else does. A spring starts with three, and an offer is accepted just if you have a peanut and the piece has something to weave. After a tick or a pulled peg, an offer that wasn't met has lapsed just if its piece has nothing left to weave, as when it has fallen.
10. Weaving changes just that piece's own rests and leans, on a peg or another piece, to woven joints. It moves no piece, adds or breaks no joint, and lowers no hold.
11. The preview's hold and forecast are those of the nest with that piece woven. If you only watch until a crow has really woven it, they're just what you get, unless a piece was added, an egg was laid, a gust struck or the spring ended in the meantime. The forecast may also differ if day 12 has ended since, because it then stops hoping for an egg.
12. When a crow lets go of a piece to come and weave, the piece goes to the street straight below its beak. It's never lost, and costs no peanut. The crow that's picked for the job has the shorter flight to the middle of the cup, or is the hen in a tie. While she's laying, only her mate can be picked, and only with an empty beak. She isn't laying once her egg is in the nest.
13. With no offer, no crow lets go of a piece to come and weave. That such a spring plays out just as it did before crows could let go is only tested.
14. From the end of the hen's job until she has her next piece, she doesn't go for one or pick one up in a turn when the day's egg is due and has a place. That she then goes and lays it is only tested.
15. Using a peg that holds a piece pulls it out just if the message is that peg's warning. Otherwise it gives the warning, and the spring is unchanged. A peg that holds nothing comes out at once. That the warning is then on the screen, and that no other key pulls a peg, is only tested.

The calendar is proved too: the gales' days and forces, ordinary and hard, the tick and the force of every gust, when a spring ends, and that just the eggs that are then in the nest hatch. The hen lays only on days 6 to 12, four eggs at most, with eight parts of the cup built and a twig under the egg. It isn't proved that she lays whenever she could.

The proofs stop at the geometry and at the screen. They show that a hook, a string's end, a rest or a lean needs two dots that touch. Beyond that, they take as given a piece's shape, which joints it makes, whether a position has room and holds, and which parts of the cup are built. They don't cover what each key does, or the words and colors that show their results, and they don't say that the game can't panic.

## What's only tested
- That geometry, on examples. Random positions have to hold just if the piece is hooked, tied or balanced. In whole springs with random moves, each joint is checked to be between things that touch.
- That the support view shows the hanger that was picked, and lists and draws chains through it. The test reads the view, finds every tightest chain, really tears out each hanger, and compares.
- How the forecast is shown. All through twelve springs, the test reads the view, plays on with crows that add nothing, once with the hen laying and once without, and compares. Each piece that falls has to show in red, unless it's the named hanger, and no dot of a safe one may.
- That a day is 12 seconds, that the hen does lay, once a day, if no peanut is offered, and that a dropped piece is shunned for 10 seconds.
- That the hen goes to lay after a weave, a withdrawal or a lapse. There are examples, and jobs all through the laying days of four springs.
- That a peg's warning shows, and when it goes. There are examples, and random keys at the wall.
- That you, the cat, the crows, the pieces, the eggs and the pegs aren't drawn in the color of what's behind, with 16 colors, 256 or more. Each piece and a crow are flown over every background, and two springs are watched in both views.
- That the cursor describes the piece that's drawn on top, and that the support view's layers can be told apart with no color.
- That a spring with no offer plays out as it did before crows could let go. Six are compared with a record of their news, crows and pieces at every tick.
- That a piece that's let go is seen to fall and can be fetched once it lands, and that its message shows, even with a gust's.
- The crows' side of weaving: that one takes the job in the first tick and keeps it, that it waits for its mate, that it does finish, that it's seen to work for 2 seconds, and that moving the offer restarts the work. There are examples, and 24 springs with random offers.
- Tab's order, how the selected piece is drawn, and the words for the preview, the offer and how it ends.
- That the advice points to weaving just when one weave would save an egg. The test really weaves each piece, and plays the gale out. Another checks that it shows instead of news of a piece that's kept or dropped, and after all other messages.
- Which kind of spring `--hard`, n and r start, and that a crow's piece doesn't hide a peg while it's tried, or the lamp from a perch.
- That no gale is announced once the spring is over.
- That the advice asks only for what's in the bag, and doesn't promise chicks when there's no egg.
- That the street shows things where they are: you, the cat and a piece at every spot, the van and the awning over just what they hide, and the crows all through two springs.
- On examples: the top row, the counts and holds in the messages, the crows' searching, the cat, the keys, and that a piece is drawn wherever it is. No test looks at the rest of the scenery.

## What's checked in other ways
It's checked at run time that only a piece in the street is picked up, kicked or blown along, that a beak is empty before it picks one up, and that a new piece's joints are to things in the nest. The proofs rely on those checks. The compiler checks rule 8, that working out the support view and drawing it can't change the spring.
