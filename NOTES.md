# Notes

## Open questions about the spec
- It doesn't say when the game ends. Here a spring has a fixed length, and it's won if an egg hatches.
- It names three places for a piece. What's still in your bag isn't a piece yet, a falling piece already counts as in the street, and nothing goes back in the bag.
- It doesn't say whether a peg can be moved. Here you can pull one out, and whatever hung only from it falls.

## Rules that must always hold
1. No piece is ever lost or doubled. Each is in the street, in a beak or in the nest, and a beak holds one at most.
2. Nothing hangs in mid-air. Whatever loses its last chain of support to the ledge or a peg falls, eggs too.
3. Nothing falls without a reason. A piece that still has a chain stays, unless a gust pulls harder than it's held.
4. A crow keeps the best supported position that it tried, and drops the piece only if none holds.
5. I can't put anything in the nest. Only a crow can.
6. The support view tells the truth about which hanger is holding up the eggs.
