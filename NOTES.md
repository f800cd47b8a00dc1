# Notes

## Open questions about the spec
None.

## Rules that must always hold
1. No piece is ever lost or doubled, even one that's let go. Each is in the street, in a beak or in the nest, and a beak holds one at most.
2. Whatever loses its last chain of support to the ledge or a peg falls, eggs too. A piece that still has a chain stays, unless a gust pulls harder than it's held.
3. A crow keeps the best supported position that it tried, and drops or lets go of the piece only if none holds.
4. I can't put anything in the nest. Only a crow can.
5. The support view tells the truth about which hanger is the key hanger, and names none only if there's none. Looking at it never changes the spring.
6. If nothing is added, woven or pulled, no piece shown as safe falls by the end of that gale, even if the hen lays. If the spring lasts until then, or no more eggs could be laid when I looked, every piece shown at risk falls. If no egg is laid either, just as many eggs fall as it said.
7. Only a crow weaves, and each weave costs exactly one peanut. Nothing else costs one.
8. Weaving moves no piece, adds or breaks no joint, and lowers no hold.
9. The preview is true: if nothing else changed, the hold and the forecast after the weave are just those shown.
10. After a job, the hen never fetches a piece while she could go and lay.
11. A peg that holds a piece never comes out without a warning.

## Other rules
### Time and weather
- A day is 12 seconds. Time stops while the help is open or the terminal is too small. I can still act while paused.
- Gales come on days 5, 9, 13, 16 and 19, with forces of 8, 11, 13, 14 and 15. The seed picks each one's side.
- A gale is three gusts that rise to its force, and that nudge twigs and string along the street. Any other day has one gust, 5 weaker than the next gale. A gust pulls 3 less on a piece that's behind others.
- Eggs hatch on day 20. The spring ends sooner if there's no egg and no more can be laid. After any ending, the top row says "The spring is over" and names no gale, the crows are on their perches, and no offer or selection is shown.
- After a win, n starts a hard spring. After a loss it keeps the same kind, and r always does. The top row says "Hard" in one, and the bottom row says when the next will be.

### The street
- The bag has 12 hangers, 18 twigs and 6 strings, and 3 peanuts, which aren't pieces. A spring starts with nothing in the street.
- What's in the bag isn't a piece yet, and nothing goes back in it. A falling piece already counts as in the street.
- Crows prefer near pieces. They don't take one that's under cover, within 4 columns of me or the cat, or that they dropped in the last 10 seconds.
- The cat likes to nap by pieces, and bolts when I come close.

### The nest and the pegs
- A hold is 13 less the slack of the piece's tightest chain, and at least 1, plus 1 for each further joint, up to 3. A hook, a knot or a woven joint has 1 slack, a balanced rest 2 and a lean 3. The ledge adds 3.
- A piece may be braced by something that hangs only from it. A twig on the ledge has a hold of 8, and 9 with a string dangling from it.
- A position holds if there's room, and the piece is hooked, tied or balanced there. Nothing is built where the eggs go, or over them. Tries are judged as the nest is when the crow decides, and in a tie it keeps the earlier. One crow tries positions or weaves at a time.
- String has to be tied to a peg or a piece, and lashes the pieces that it crosses. Nothing hooks or ties to the ledge.
- A new peg holds nothing until a crow uses it, and can't go on a piece or the ledge, or inside the nest's outline.
- Enter pulls a peg that holds nothing at once. On one that holds any piece it gives a warning, and pulls it only while that's on the screen. The warning goes after 3.5 seconds of play, when I move or act, or when news replaces it. News of a piece that's kept or dropped doesn't, even if the peg then holds more than it said.

### Laying
- The hen lays up to four eggs, one a day on days 6 to 12. She needs 8 of the cup's 9 parts built, and a twig under the egg. A broken egg isn't replaced. She sets off to lay between her trips, and never while she has a job. However her job ends, the egg then comes first until she has picked up her next piece, so she turns back for one that comes due. If I withdraw an offer and make one again before the next tick, she hasn't set off yet.

### Weaving
- Weaving a piece turns each of its own rests and leans, on a peg or another piece, into a woven joint. Joints to the ledge stay as they are. Joints made later are ordinary, and a piece that falls loses its weaving.
- Tab and Shift-Tab go round the pieces that have something to weave: those at risk and then the rest, each in the order that I left them. They go on from the selected piece's place in that order as it is now, even once it's woven. An arrow, leaving the wall or its fall ends the selection.
- w is for the selected piece, or else the one that the cursor describes, which is none on a peg. On another piece it moves the one offer, and restarts the work for the same crow. With no piece, nothing to weave or no peanut, it gives the first of those reasons and changes nothing.
- In the first tick after an offer, the crow with the shorter flight to the middle of the cup takes the job, the hen in a tie. A flight is measured in dots from the beak, and a diagonal step counts as one.
- While the hen is laying, only her mate can take the job, and only with an empty beak. If he hasn't by the time that she's done, the nearer crow takes it then. She counts as laying from when she sets off for the nest until her egg is in it, or she finds that she can't lay.
- A crow that takes the job comes at once. It keeps the best position that it has tried so far for any piece in its beak, or else lets go. The piece is seen to fall, and lands straight below the beak, even over cover. Either crow may fetch it once it has landed, and it stays in the street if the offer ends.
- The crow that has the job waits while its mate works or lays at the nest, and then works for 2 seconds, in sight in both views. If the hen comes to lay meanwhile, he makes way once she's on the nest, and does the rest afterward. Then the piece is woven, as the nest is then, before any gust of that tick, and the peanut is eaten.
- The offer lapses as soon as its piece falls or has nothing left to weave.

### The support view
- A hanger is under an egg if it's in any of that egg's tightest chains. Among such hangers, the key hanger is the one whose loss drops the most eggs, then the one that's under the most, then the one whose loss adds the most slack, summed over the eggs that would stay, and then the one that I left first. With no eggs, the same goes for the places where they would lie. It's "stolen from" where a crow first picked it up.
- One tightest chain is drawn for each egg, and it goes through the key hanger if that's under the egg. The chain that's listed is one of those, and goes through it. A list of more than five joints is shortened, but never leaves that hanger out.
- The forecast covers every gust from now to the end of the next gale, ordinary days' gusts included, as if no crow added or wove a piece, no egg were laid and no peg were pulled. A piece is at risk if it would fall in that time, whether torn out or left with no chain.
- It gives the gale's day, how many pieces would fall and, if any, how many eggs, or says "Nothing would fall." If the key hanger would fall, it says that as well, and the hanger stays gold.
- If the spring would end before that gale does, the view says so. Up to the end of day 12, while fewer than four eggs have been laid, the forecast still counts every gust, and says that the spring ends first if no egg comes. That's so even once day 12's egg has been laid. Once no more can be laid, it counts only the gusts before the spring's end.
- Once a gale's last gust has struck, the forecast is for the following gale, though the top row still shows today's. After the final gale, or once the spring is over, there's no forecast and nothing is marked at risk.
- Where a piece at risk shares a cell with a safe one, the cell shows only the one at risk. The eggs' chains are drawn over both. But a piece at risk that would be hidden altogether is drawn over everything but the selected piece, even the key hanger.
- With no color, the key hanger is bold, the chains are plain, what's safe is dim and what's at risk is italic.

### The screen
- The street shows things where they really are, since I steer by it: me, the cat, the crows, the pieces, and the van and the awning over just what they hide. Crows and falling pieces pass in front of the rest. A piece that's being tried passes behind the pegs, and one in a perched crow's beak hangs behind the lamp.
- The cat, the crows, the pieces, the eggs, the pegs and I are never drawn in the color of what's behind. With 16 colors, the wall and a gale's sky are white, the support view is black, twigs are red and string is green. Anything that would still be lost, as a red hanger is over the bakery's sign, gets a white background.
- The cursor describes the piece under it. Where pieces share a cell, that's the one that's drawn on top in that view.
- The selected piece is drawn in reverse, in its own color for that view, over everything else, even a peg or a crow. The cursor goes to a cell of it that has no peg, and its brackets stand clear of the piece.
- While the selected piece has something to weave, the preview gives its hold now and if woven, and what any forecast would then give. It covers the street's top row.
- The offered piece is underlined, and named in a caption below the wall. The news of a weave or a lapse shows there too, so that a gust's or a peg's news can't push it out.
- A message says who let go of what, at the wall too. If other news or a refusal takes its row, it spends the rest of its time in the preview's place.
- When eggs would fall, no offer stands and I have a peanut, the advice points to weaving, if one weave would leave fewer eggs to fall. In the street that shows instead of news of a piece that's kept or dropped. Every other message comes before it, and other advice waits for all of them.
