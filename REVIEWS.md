# Reviews

## 2027-01-08, at 68614f3: one bug
I played the built program in a terminal, with the ticket's first case, a resize, the next spring and bad options. Through a `Session` I played 3,000 whole springs with random keys: offers made, moved and withdrawn, kicks, pulled pegs, random places for pegs, and the largest seeds. None panicked. In 2,000 of them I also checked which crow took each job, where its piece landed and that I was told, and found nothing wrong. Then I tried offers on each day, and against the hen's laying.

Every case below has TICKET.md's opening: while paused at the start, p, Enter, ← 26 times, Enter, → 19 times, ↓ 6 times, Enter, p, ← 5 times, h 12 times, t 18 times, s 6 times, → 8 times. Unpause and only watch. To "offer", pause, press p, Tab and w, and unpause.

### Bug: after weaving, the hen fetches a piece instead of laying, and the day's egg is never laid
- **Input.** Seed 685. Offer 1 second into day 12 (tick 1330; each that I tried from 1326 to 1344 ends the same).
- **Right answer.** She lays on day 12. NOTES.md has her lay one a day on days 6 to 12 once the cup is ready, and holds her back only "while she has the job". The cup is 9/9, with a twig for the egg, from the offer to the end of the day. She finishes weaving with 8.5 seconds left, at the nest and with an empty beak, and laying takes under 2.
- **What it did.** She flies from the weave to the street for another piece, and lays nothing, while the advice in the street says "The cup is ready. The hen lays one egg a day". On day 13 the game is lost, with "The nest wasn't ready in time", which is false. With no offer, a chick hatches.
- **An easier one to time.** Seed 296. Offer just as day 12 begins. She has woven the red hanger 2.8 seconds later, but day 13 still shows "Eggs 2", and 2 chicks hatch. With no offer there are 3.
- **How often.** Of 4,000 springs (seeds 0 to 1999, ordinary and hard), 192 have a whole second of day 12 at which an offer loses the egg this way. It happens on earlier days too, as with seed 202 as day 7 begins. With no offer, none of the 4,000 missed an egg on a day when the cup was ready throughout.

### For the owner to decide
NOTES.md or README.md allows each of these, but each can hurt a player. The counts are from 17,306 offers, one at the start of each day of 1,000 hard springs.

1. **A late offer on day 12 can cost the last egg, even without that bug.** Seed 42, hard, 9 seconds into day 12: the hen takes the job and has it almost until the day ends, so her third egg never comes. Nothing warns of it. Should an egg that's due come first?
2. **A weave can still take over 9 seconds.** Seed 980, hard, as day 17 begins: the hen reaches the cup first, and is a tick from her piece when her mate arrives and starts his tries. She turns back, waits at the far side of the wall and returns, for 9.3 seconds in all. With seed 29 she lets go of her piece to come, and still needs 7.4. 15% of offers stood for longer than the 3 seconds between gusts. Should the mate wait for the crow that has the job?
3. **A crow that takes the job with a piece usually doesn't let go.** This is NOTES.md's first open question. It built the piece in at once in 6,731 cases, and let go in 5,804. In 1,272 of the first, a try that it skipped was better. Seed 186, hard, as day 17 begins: the piece gets a hold of 7 where it could have had 14, the preview goes from 15 pieces to 16, and no message at the wall says why.
4. **The preview doesn't say when it's too late.** Seed 69, hard, as day 16 begins: it says "5 pieces and no egg would fall", but neither crow can get there before the first gust. The offer lapses, and 2 eggs fall.
5. **A piece that's let go can land where crows can't see it.** This is NOTES.md's second open question, and happened in 42 of the 5,804. Seed 21, hard, as day 18 begins: a twig lands under the awning, in column 8.
