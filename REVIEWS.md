# Reviews
The three bugs below have since been fixed, and the owner has answered the questions. NOTES.md and README.md say what holds today.

## 2027-01-08, at 68614f3: one bug
I played the built program in a terminal, with the ticket's first case, a resize, the next spring and bad options. Through a `Session` I played 3,000 whole springs with random keys: offers made, moved and withdrawn, kicks, pulled pegs, random places for pegs, and the largest seeds. None panicked. In 2,000 of them I also checked which crow took each job, where its piece landed and that I was told, and found nothing wrong. Then I tried offers on each day, and against the hen's laying.

Every case below has TICKET.md's opening: while paused at the start, p, Enter, ← 26 times, Enter, → 19 times, ↓ 6 times, Enter, p, ← 5 times, h 12 times, t 18 times, s 6 times, → 8 times. Unpause and only watch. To "offer", pause, press p, Tab and w, and unpause.

### Bug: after weaving, the hen fetches a piece instead of laying, and the day's egg is never laid
- **Input.** Seed 685. Offer 1 second into day 12 (tick 1330; each that I tried from 1326 to 1344 ends the same).
- **Right answer.** She lays on day 12. NOTES.md has her lay one a day on days 6 to 12 once the cup is ready, and holds her back only "while she has the job". The cup is 9/9, with a twig for the egg, from the offer to the end of the day. She finishes weaving with 8.5 seconds left, at the nest and with an empty beak, and laying takes under 2.
- **What it did.** She flies from the weave to the street for another piece, and lays nothing, while the advice in the street says "The cup is ready. The hen lays one egg a day". On day 13 the game is lost, with "The nest wasn't ready in time", which is false. With no offer, a chick hatches.
- **An easier one to time.** Seed 296. Offer just as day 12 begins. She has woven the red hanger 2.8 seconds later, but day 13 still shows "Eggs 2", and 2 chicks hatch. With no offer there are 3.
- **How often.** Of 4,000 springs (seeds 0 to 1999, ordinary and hard), 192 have a whole second of day 12 at which an offer loses the egg this way. It happens on earlier days too, as with seed 202 as day 7 begins. With no offer, none of the 4,000 missed an egg on a day when the cup was ready throughout.

### For the owner to decide
NOTES.md or README.md allows each of these, but each can hurt a player. The counts are from 17,306 offers, one at the start of each day of 1,000 hard springs.

1. **A late offer on day 12 can cost the last egg, even without that bug.** Seed 42, hard, 9 seconds into day 12: the hen takes the job and has it almost until the day ends, so her third egg never comes. Nothing warns of it. Should an egg that's due come first?
2. **A weave can still take over 9 seconds.** Seed 980, hard, as day 17 begins: the hen reaches the cup first, and is a tick from her piece when her mate arrives and starts his tries. She turns back, waits at the far side of the wall and returns, for 9.3 seconds in all. With seed 29 she lets go of her piece to come, and still needs 7.4. 15% of offers stood for longer than the 3 seconds between gusts. Should the mate wait for the crow that has the job?
3. **A crow that takes the job with a piece usually doesn't let go.** This is NOTES.md's first open question. It built the piece in at once in 6,731 cases, and let go in 5,804. In 1,272 of the first, a try that it skipped was better. Seed 186, hard, as day 17 begins: the piece gets a hold of 7 where it could have had 14, the preview goes from 15 pieces to 16, and no message at the wall says why.
4. **The preview doesn't say when it's too late.** Seed 69, hard, as day 16 begins: it says "5 pieces and no egg would fall", but neither crow can get there before the first gust. The offer lapses, and 2 eggs fall.
5. **A piece that's let go can land where crows can't see it.** This is NOTES.md's second open question, and happened in 42 of the 5,804. Seed 21, hard, as day 18 begins: a twig lands under the awning, in column 8.

## 2027-01-08, at a45f754: two more bugs
I looked where the review above didn't. The code hasn't changed since, so its bug is still open.

I ran the built program in terminals with 16 and 256 colors, looking for anything drawn in its background's color. I tried odd keys, a paste, keys typed while the terminal was too small, Ctrl-Z, Ctrl-C and signals, and all behaved. A day took 12.0 seconds in either view with a full nest, and also with keys held down. In 5,400 springs with no offer and the pieces left at nine places along the street, the hen never missed an egg on a day when the cup was ready throughout. Then I tried offers just as an egg is laid, pulling a peg and putting it back, and how long the advice is really on the screen.

"The opening" and "offer" are as in the review above.

### Bug: with 16 colors, I'm invisible in the east of the street on a gale's day
- **Input.** In tmux, `env -u TMUX -u TERM_PROGRAM -u COLORTERM TERM=xterm tmp/main --seed 0`. `TERM=screen` does the same. Press Enter and → 3 times, which is where the opening leaves me too, and wait for day 5.
- **Right answer.** I can be seen. NOTES.md says "The street shows things where they really are, since I steer by it: me, the cat, the crows, the pieces…". README.md asks only for 80 by 24 and braille.
- **What it did.** I'm drawn in blue on the same blue (color 4 on color 4), in either view. That's so from column 46 to the east end, except in front of the van. The navy and silver hangers vanish in the same way, as I saw in columns 66 and 70. I'm gone on day 13 of seed 425, hard, as well. On other days, or with `TERM=xterm-256color`, I show.

### Bug: just after the hen has laid, the job goes to her mate, however far off he is
This is a small one, since the offer has to come in the tenth of a second in which the egg appears.
- **Input.** Seed 273, with the opening. Offer as soon as the screen says "The hen has laid an egg!" on day 7 (tick 818).
- **Right answer.** The hen takes the job. She's on the nest, 6 dots from the middle of the cup, and her mate is in the tree, 94 away. The ticket's one exception is "while the hen is laying", and her egg is laid and counted in the top row.
- **What it did.** Her mate takes the job, and the weave takes 9.0 seconds. If I offer one tick later, she does it in 2.2. With seed 161 at tick 868, it's 5.7 seconds against 2.4.
- **How often.** For 115 of 1,070 eggs (seeds 0 to 299), an offer at that tick goes to him, and one a tick later goes to her.

### For the owner to decide
NOTES.md or README.md allows each of these, but each can hurt a player.

1. **A peg that's pulled by mistake usually can't be put back, and the message sounds harmless.** The cursor stays on the last peg that I fixed, so p and Enter pulls it. Seed 4, with the opening, as day 14 begins: I'm told "You pull the peg out, and nothing falls." Its place is then refused, since pieces cross it. No chick hatches, where 4 would have. On day 14 of seeds 0 to 299, 772 of 897 pegs couldn't go back. Should pulling a peg that holds something ask first, or show the forecast as a weave does?
2. **The crows' routine news hides "Weaving could save an egg".** Each piece that's kept or dropped takes the advice's row for 3.5 seconds. In 500 watched springs, that advice showed for 29% of the time that it applied. Seed 55, hard, with the opening: from day 17 it applies for 19.4 seconds and shows for 0.6, and then the last egg falls. Should it come before such news?
3. **q quits at once, and it's between Tab and w,** the two keys for an offer. Nothing is saved, and a random seed is shown only once the spring is over, so that spring can't be tried again. Should q ask first?
