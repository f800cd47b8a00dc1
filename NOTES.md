# Notes

## Open questions about the spec
- Should the forecast still hope for an egg late on day 12, once that day's has been laid? Here it does, since the rule goes by the end of day 12 and by four eggs. So for those few seconds it can mark a piece that the end of the spring would spare. The alternative is to stop as soon as she lays that day.

## Rules that must always hold
1. No piece is ever lost or doubled. Each is in the street, in a beak or in the nest, and a beak holds one at most.
2. Nothing hangs in mid-air. Whatever loses its last chain of support to the ledge or a peg falls, eggs too.
3. Nothing falls without a reason. A piece that still has a chain stays, unless a gust pulls harder than it's held.
4. A crow keeps the best supported position that it tried, and drops the piece only if none holds.
5. I can't put anything in the nest. Only a crow can.
6. The support view tells the truth about which hanger is holding up the eggs. It names the first by the order below, among all that are in any tightest chain, and names none only if there's none.
7. If nothing is added or pulled, no piece shown as safe falls by the end of that gale, even if the hen lays. If the spring lasts until then, or no more eggs could be laid when I looked, every piece shown at risk falls. If no egg is laid either, just as many eggs fall as it said.
8. Looking at the support view never changes the spring.

## Other rules
- The bag has 12 hangers, 18 twigs and 6 strings. A spring starts with nothing in the street.
- What's in the bag isn't a piece yet, and nothing goes back in it. A falling piece already counts as in the street.
- A day is 12 seconds. Gales come on days 5, 9, 13, 16 and 19, with forces of 8, 11, 13, 14 and 15. The seed picks each one's side, and the ledge.
- A gale is three gusts that rise to its force, and that nudge twigs and string along the street. Any other day has one gust, 5 weaker than the next gale.
- A gust pulls 3 less on a piece that's behind others.
- A hold is 13 less the slack of the piece's tightest chain, and at least 1, plus 1 for each further joint, up to 3.
- A piece may be braced by something that hangs only from it. A twig on the ledge has a hold of 8, and 9 with a string dangling from it.
- A hook or a knot has 1 slack, a balanced rest 2 and a lean 3. The ledge adds 3.
- A position holds if there's room, and the piece is hooked, tied or balanced there. In a tie, the crow keeps the earlier try.
- Tries are judged as the nest is when the crow decides. One crow tries positions at a time.
- String has to be tied to a peg or a piece, and lashes the pieces that it crosses. Nothing hooks or ties to the ledge.
- A new peg holds nothing until a crow uses it, and can't go on a piece or the ledge. When one is pulled out, whatever hung only from it falls.
- Crows prefer near pieces. They don't take one that's under cover, within 4 columns of you or the cat, or that they dropped in the last 10 seconds.
- The street shows things where they really are, since I steer by it: me, the cat, the crows, the pieces, and the van and the awning over just what they hide. Crows and falling pieces pass in front of the rest. Once the spring is over, the crows are shown on their perches.
- The cat likes to nap by pieces, and bolts when you come close.
- The hen lays up to four eggs, one a day on days 6 to 12. She needs 8 of the cup's 9 parts built, and a twig under the egg. A broken egg isn't replaced.
- Eggs hatch on day 20. The spring ends sooner if there's no egg and no more can be laid.
- A hanger is under an egg if it's in any of that egg's tightest chains. Among such hangers, the support view names the one whose loss drops the most eggs, then the one that's under the most, then the one with the loosest backup, and then the one that I left in the street first. A hanger that's only in looser chains isn't named. With no eggs, the same goes for the places where they would lie.
- The loosest backup is the one that adds the most slack, summed over the eggs that would stay.
- One tightest chain is drawn for each egg, and it goes through the named hanger if that's under the egg. The chain that's listed is one of those, and goes through it. A list of more than five joints is shortened, but never leaves that hanger out.
- The forecast covers every gust from now to the end of the next gale, ordinary days' gusts included, as if no crow added a piece, no egg were laid and no peg were pulled. A piece is at risk if it would fall in that time, whether torn out or left with no chain.
- If the spring would end before that gale does, the view says so. Up to the end of day 12, while fewer than four eggs have been laid, the forecast still counts every gust, and says that the spring ends first if no egg comes. Once no more can be laid, it counts only the gusts before the spring's end.
- It gives the gale's day, how many pieces would fall and, if any, how many eggs. If the named hanger would fall, it says that as well, and the hanger stays gold.
- Where a piece at risk shares a cell with a safe one, the cell shows only the one at risk. The eggs' chains are drawn over both. But a piece at risk that would be hidden altogether is drawn over everything, even the named hanger.
- With no color, the named hanger is bold, the chains are plain, what's safe is dim and what's at risk is italic.
- Once a gale's last gust has struck, the forecast is for the following gale, though the top row still shows today's. After the final gale, or once the spring is over, there's no forecast and nothing is marked at risk.
- After any ending, the right of the top row says "The spring is over", and names no gale.
- Where pieces share a cell, the cursor describes the one that's drawn on top in that view.
- A hanger is "stolen from" where a crow first picked it up.
- Time stops while the help is open or the terminal is too small. You can still act while paused. Nothing is saved.
