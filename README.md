# The Coat Hanger Nest

This is a terminal game about helping two city crows to build a nest that survives the spring gales. You can't touch the nest, but you can leave hangers, twigs and string in the street, and fix three pegs to the wall. A spring lasts about four minutes, and you win if an egg hatches.

## How to play
You need a terminal of at least 80 by 24, with a font that has braille dots.

    stet build
    tmp/main             # a new spring
    tmp/main --seed 3    # the same ledge and weather each time
    tmp/main --hard      # every gust is 1 stronger

Fix a peg close to each side of the nest, and one below it. Then leave hangers for a frame, twigs to line the cup, and string to lash it together. A crow tries each piece in five positions, and keeps the one with the best *hold*, which is the strongest gust that the piece can stand in the open. If a gale would bring an egg down, you can pay a crow a peanut to weave a loose piece tight.

| Key | What it does |
|-|-|
| ← → | Walk along the street. |
| h, t, s | Leave a hanger, a twig or string. Step away, or the crows won't land. |
| k | Kick what's at your feet, as when it's hidden under the van or the awning. |
| p | Go to the wall, where the arrows move a cursor, or come back. |
| Enter | At the wall, fix or pull a peg. |
| Tab, Shift-Tab | At the wall, select the next or previous piece to weave, and preview what that would do. |
| w | At the wall, offer a peanut for weaving the piece at the cursor, or withdraw the offer. |
| v | Show or hide the support view. It has the *key hanger*, which matters most to the eggs, and a forecast of what would fall by the end of the next gale. |
| Space, f | Pause, or fast forward. |
| n, r | Once the spring is over, play the next one or try this one again. |
| ?, q | Show the help, or quit. |

NOTES.md has the rest of the rules.

### A spring to try
Run `tmp/main --seed 644`, and press these keys.

1. Press Enter to close the help, and within five seconds press Space to pause.
2. Fix the pegs with p, Enter, ← 26 times, Enter, → 19 times, ↓ 6 times, Enter and p.
3. Leave the whole bag with ← 5 times, h 12 times, t 18 times and s 6 times.
4. Step away with → 8 times, press Space, and watch.

On day 20 the game says "The nest stood through the gales, and 4 chicks have hatched!"

## Limits
- An offer late in a laying day can cost that day's egg, since the hen doesn't lay while she has the job.
- A weave can take 9 seconds or more, which the preview doesn't allow for.
- q quits at once, with nothing saved.

## What's proved
`stet prove` shows that these hold in every spring.

- No piece is lost or doubled, and only a crow puts one in the nest.
- A crow keeps the best position that it tried, and drops its piece only if none holds.
- Each piece in the nest has a chain of support to the ledge or a peg, and each egg has a piece under it. A piece falls out just if it loses its last chain, or a gust pulls harder than it's held.
- The key hanger is picked by the order in NOTES.md, and the count of eggs that would fall without it is right.
- If nothing is added, woven or pulled, no piece that the forecast leaves out falls by the end of that gale. If the spring lasts that long, every piece in the forecast falls, and if no egg is laid either, its count of eggs is right.
- A preview has the hold and the forecast of the nest as it is now, with that piece woven.
- Only a crow weaves. Each weave costs one peanut, and nothing else does. Weaving moves no piece and lowers no hold.
- The nearer crow takes the job, unless the hen is laying. From the end of her own job until she has her next piece, she doesn't go for one while she could lay.
- A peg that holds a piece comes out only while its warning is the current message.
- Each gust comes when it should, with the right force, and the spring ends when it should. The hen lays only on days 6 to 12, four eggs at most, and just the eggs that are still in the nest hatch.

The proofs take the geometry as given, and they don't show that the game can't crash. They also rely on a few checks that are made as it runs, such as that a beak is empty before it picks a piece up.

## What's only tested
`stet test --scripts` tries these on examples and on whole springs.

- The geometry is only tested. It decides a piece's shape, which joints it makes, whether a position holds, and how much of the cup is built.
- The keys and the screen are only tested. That includes how the forecast, the key hanger and a peg's warning are shown, the messages and the advice, and whether things can be seen with 16 colors or none.
- It's only tested that the crows get things done: that they find and try pieces, that they finish a weave, and that the hen really lays. The same goes for the cat, and for how long things take.
- Six springs with no offer are compared with a record of every tick.

Most of the scenery isn't tested at all.
