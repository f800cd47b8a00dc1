# Notes

## Open questions about the spec
- It doesn't say when the game ends. Here a spring has a fixed length, and it's won if an egg hatches.
- It names three places for a piece. What's still in your bag isn't a piece yet, a falling piece already counts as in the street, and nothing goes back in the bag.
- It doesn't say whether a peg can be moved. Here you can pull one out, and whatever hung only from it falls.

## Rules that must always hold
1. No piece is ever lost or doubled. Each is in the street, in a beak or in the nest, and a beak holds one at most.
2. Nothing hangs in mid-air. Whatever loses its last chain of support to the ledge or a peg falls, eggs too.
3. Nothing falls without a reason. A piece that still has a chain stays, unless a gust pulls harder than it's held.
4. A crow keeps the best supported position that it tried, and drops the piece only if none holds.
5. I can't put anything in the nest. Only a crow can.
6. The support view tells the truth about which hanger is holding up the eggs.

## Other rules
- The bag has 12 hangers, 18 twigs and 6 strings. A spring starts with nothing in the street.
- A day is 12 seconds. Gales come on days 5, 9, 13, 16 and 19, with forces of 8, 11, 13, 14 and 15. The seed picks each one's side, and the ledge.
- A gale is three gusts that rise to its force, and that nudge twigs and string along the street. Any other day has one gust, 5 weaker than the next gale.
- A gust pulls 3 less on a piece that's behind others.
- A hold is 13 less the slack of the piece's tightest chain, and at least 1, plus 1 for each further joint, up to 3.
- A hook or a knot has 1 slack, a balanced rest 2 and a lean 3. The ledge adds 3.
- A position holds if there's room, and the piece is hooked, tied or balanced there. In a tie, the crow keeps the earlier try.
- Tries are judged as the nest is when the crow decides. One crow tries positions at a time.
- String has to be tied to a peg or a piece, and lashes the pieces that it crosses. Nothing hooks or ties to the ledge.
- A new peg holds nothing until a crow uses it, and can't go on a piece or the ledge.
- Crows prefer near pieces. They don't take one that's under cover, within 4 columns of you or the cat, or that they dropped in the last 10 seconds.
- The cat likes to nap by pieces, and bolts when you come close.
- The hen lays up to four eggs, one a day on days 6 to 12. She needs 8 of the cup's 9 parts built, and a twig under the egg. A broken egg isn't replaced.
- Eggs hatch on day 20. The spring ends sooner if there's no egg and no more can be laid.
- The support view chooses among the hangers in the eggs' tightest chains: the one whose loss drops the most eggs, then the one that's under the most, then the one with the loosest backup. If those chains have no hanger, it says so. While there are no eggs, it shows what would hold them.
- A hanger is "stolen from" where a crow first picked it up.
- Time stops while the help is open or the terminal is too small. You can still act while paused. Nothing is saved.
