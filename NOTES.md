# Notes

## Open questions about the spec
None.

## Rules that must always hold
1. No piece is ever lost or doubled. Each is in the street, in a beak or in the nest, and a beak holds one at most.
2. Nothing hangs in mid-air. Whatever loses its last chain of support to the ledge or a peg falls, eggs too.
3. Nothing falls without a reason. A piece that still has a chain stays, unless a gust pulls harder than it's held.
4. A crow keeps the best supported position that it tried, and drops the piece only if none holds.
5. I can't put anything in the nest. Only a crow can.
6. The support view tells the truth about which hanger is holding up the eggs. It names the first by the order below, among all that are in any tightest chain, and names none only if there's none.
7. If nothing is added, woven or pulled, no piece shown as safe falls by the end of that gale, even if the hen lays. If the spring lasts until then, or no more eggs could be laid when I looked, every piece shown at risk falls. If no egg is laid either, just as many eggs fall as it said.
8. Looking at the support view never changes the spring.
9. Only a crow weaves, and each weave costs exactly one peanut. Nothing else costs one.
10. Weaving moves no piece, adds or breaks no joint, and lowers no hold.
11. The preview is true: if nothing else changed, the hold and the forecast after the weave are just those shown.
12. A piece that's let go is never lost, and costs me no peanut.
13. A spring with no offer plays out just as it did before crows could let go.
14. After a job, the hen never fetches a piece while she could go and lay.
15. A peg that holds a piece never comes out without a warning.

## Other rules
- The bag has 12 hangers, 18 twigs and 6 strings, and 3 peanuts, which aren't pieces. A spring starts with nothing in the street.
- What's in the bag isn't a piece yet, and nothing goes back in it. A falling piece already counts as in the street.
- A day is 12 seconds. Gales come on days 5, 9, 13, 16 and 19, with forces of 8, 11, 13, 14 and 15. The seed picks each one's side, and the ledge.
- A gale is three gusts that rise to its force, and that nudge twigs and string along the street. Any other day has one gust, 5 weaker than the next gale.
- In a hard spring every gust is 1 stronger, so the gales are 9, 12, 14, 15 and 16, and the top row says "Hard". After a win, n starts a hard spring. After a loss it keeps the same kind, and r always does. The bottom row says when the next will be hard.
- A gust pulls 3 less on a piece that's behind others.
- A hold is 13 less the slack of the piece's tightest chain, and at least 1, plus 1 for each further joint, up to 3.
- A piece may be braced by something that hangs only from it. A twig on the ledge has a hold of 8, and 9 with a string dangling from it.
- A hook, a knot or a woven joint has 1 slack, a balanced rest 2 and a lean 3. The ledge adds 3.
- A position holds if there's room, and the piece is hooked, tied or balanced there. In a tie, the crow keeps the earlier try.
- Tries are judged as the nest is when the crow decides. One crow tries positions or weaves at a time.
- String has to be tied to a peg or a piece, and lashes the pieces that it crosses. Nothing hooks or ties to the ledge.
- A new peg holds nothing until a crow uses it, and can't go on a piece or the ledge. When one is pulled out, whatever hung only from it falls.
- Enter pulls a peg that holds nothing at once. On one that holds any piece it gives a warning, and pulls it only while that's on the screen. The warning goes after 3.5 seconds of play, when I move or act, or when news replaces it. News of a piece that's kept or dropped doesn't, even if the peg then holds more than it said.
- Crows prefer near pieces. They don't take one that's under cover, within 4 columns of you or the cat, or that they dropped in the last 10 seconds.
- The street shows things where they really are, since I steer by it: me, the cat, the crows, the pieces, and the van and the awning over just what they hide. Crows and falling pieces pass in front of the rest. Once the spring is over, the crows are shown on their perches.
- The cat, the crows, the pieces, the eggs, the pegs and I are never drawn in the color of what's behind. With 16 colors, the wall and a gale's sky are white, the support view is black, twigs are red and string is green. Anything that would still be lost, as a red hanger is over the bakery's sign, gets a white background.
- A piece that's being tried passes behind the pegs, and one in a perched crow's beak hangs behind the lamp.
- The cat likes to nap by pieces, and bolts when you come close.
- The hen lays up to four eggs, one a day on days 6 to 12. She needs 8 of the cup's 9 parts built, and a twig under the egg. A broken egg isn't replaced.
- Eggs hatch on day 20. The spring ends sooner if there's no egg and no more can be laid.
- A hanger is under an egg if it's in any of that egg's tightest chains. Among such hangers, the support view names the one whose loss drops the most eggs, then the one that's under the most, then the one with the loosest backup, and then the one that I left in the street first. A hanger that's only in looser chains isn't named. With no eggs, the same goes for the places where they would lie.
- The loosest backup is the one that adds the most slack, summed over the eggs that would stay.
- One tightest chain is drawn for each egg, and it goes through the named hanger if that's under the egg. The chain that's listed is one of those, and goes through it. A list of more than five joints is shortened, but never leaves that hanger out.
- The forecast covers every gust from now to the end of the next gale, ordinary days' gusts included, as if no crow added or wove a piece, no egg were laid and no peg were pulled. A piece is at risk if it would fall in that time, whether torn out or left with no chain.
- If the spring would end before that gale does, the view says so. Up to the end of day 12, while fewer than four eggs have been laid, the forecast still counts every gust, and says that the spring ends first if no egg comes. That's so even once day 12's egg has been laid. Once no more can be laid, it counts only the gusts before the spring's end.
- It gives the gale's day, how many pieces would fall and, if any, how many eggs, or says "Nothing would fall." If the named hanger would fall, it says that as well, and the hanger stays gold.
- Where a piece at risk shares a cell with a safe one, the cell shows only the one at risk. The eggs' chains are drawn over both. But a piece at risk that would be hidden altogether is drawn over everything but the selected piece, even the named hanger.
- With no color, the named hanger is bold, the chains are plain, what's safe is dim and what's at risk is italic.
- Once a gale's last gust has struck, the forecast is for the following gale, though the top row still shows today's. After the final gale, or once the spring is over, there's no forecast and nothing is marked at risk.
- After any ending, the right of the top row says "The spring is over", and names no gale.
- Where pieces share a cell, the cursor describes the one that's drawn on top in that view.
- A hanger is "stolen from" where a crow first picked it up.
- Time stops while the help is open or the terminal is too small. You can still act while paused. Nothing is saved.

### Weaving
- Weaving a piece turns each of its own rests and leans, on a peg or another piece, into a woven joint. Joints to the ledge stay as they are. Joints made later are ordinary, and a piece that falls loses its weaving.
- At the wall, Tab and Shift-Tab go round the pieces that have something to weave: those at risk and then the rest, each in the order that I left them. They go on from the selected piece's place in that order as it is now, even once it's woven. An arrow, leaving the wall or its fall ends the selection.
- The selected piece is drawn in reverse, in its own color for that view, over everything else, even a peg or a crow. The cursor goes to a cell of it that has no peg, and its brackets stand clear of the piece.
- While the selected piece has something to weave, a caption below the wall gives its hold now and if woven, and what any forecast would then give. It covers the street's top row.
- At the wall, w offers a peanut for the selected piece, or else the one that the cursor describes, which is none on a peg. On another piece it moves the one offer, and restarts the work for the same crow. On the same piece it withdraws it. With no piece, nothing to weave or no peanut, it gives the first of those reasons and changes nothing.
- In the first tick after an offer, the crow with the shorter flight to the middle of the cup takes the job, the hen in a tie. A flight is measured in dots from the beak, and a diagonal step counts as one, as crows fly it.
- While the hen is laying, only her mate can take the job, and only with an empty beak. If he hasn't by the time that she's done, the nearer crow takes it then. She counts as laying from when she sets off for the nest until her egg is in it, or she finds that she can't lay. She doesn't set off while she has the job.
- A crow that takes the job lets go of any piece in its beak, unless it has tried a position that holds, and then it keeps the best so far and still comes at once. The piece is seen to fall, and lands straight below the beak, even over cover, so it may need a kick. It isn't shunned, so either crow may fetch it once it has landed, and it stays in the street if the offer ends.
- A message says who let go of what, at the wall too. If other news takes its row, as a gust's may, it spends the rest of its time below the wall, in the preview's place.
- The crow that has the job flies to the nest, waits while its mate works or lays there, and works for 2 seconds, in sight in both views. Then the piece is woven, as the nest is then, before any gust of that tick, and the peanut is eaten.
- If the hen comes to lay while her mate is weaving, she isn't held up. He makes way once she's on the nest, and then does what's left of his 2 seconds.
- However the hen's job ends, she goes to lay if that day's egg is due and has a place. Until she has picked up her next piece, she also turns back for an egg that comes due. If I withdraw an offer and make one again before the next tick, she hasn't set off yet.
- The offer lapses as soon as its piece falls or has nothing left to weave. Once the spring is over, neither an offer nor a selection is shown.
- The offered piece is underlined, and named in a caption below the wall. The news of a weave or a lapse shows there too, so that a gust's or a peg's news can't push it out.
- When eggs would fall, no offer stands and I have a peanut, the advice points to weaving before anything else, if one weave would leave fewer eggs to fall. In the street it shows instead of news of a piece that's kept or dropped. Every other message comes before it, and other advice waits for all of them.
