# Reviews

## 2027-01-09, of ecbc4ff
I found no secret shown, no chip miscounted, no lost data and no panic. There are two small bugs, both in what a confirmation promises.

### Bugs
1. **"End the game" says that the chips stand, and then they change, and so can the winner.**
   - Input: Ann hosts Bo, whose habit is "Odd total". In hand 1, Bo seals a guess of "Odd total", both stay in, and Ann takes the pot. The table shows Ann 53 and Bo 47. Ann picks "End the game" in the More menu, and confirms.
   - Right answer: she's told that sealed guesses will still be judged and paid, since NOTES.md has them judged at the game's end. She can't see a rival's sealed guess, and can't undo the ending.
   - What it did: it said "The chips stand as they are, and every habit is revealed." The results then said "Bo won the game", with Bo 51 and Ann 49.
2. **"Leave this table" says that the game goes on, when leaving ends it.**
   - Input: Ann and Bo are playing alone. Hand 1 of 12 is over, and Ann has pressed "Next hand". Bo picks "Leave this table", and confirms.
   - Right answer: he's told that this will end the game, since NOTES.md ends it when fewer than two would be dealt in.
   - What it did: it said "The game goes on without you. If you sit down again before it ends, you carry on with your chips." The game ended at once, with Bo marked "Left" and given no place, so he had no chance to come back.

### For the owner to decide
README.md or NOTES.md allows each of these, and I saw each happen.
- **A player can watch their own ear from a second account.** Bo passed the invitation to his other account during hand 1. It was dealt into hand 2 without the host's say, and was shown Bo's ear. The table does see the extra player.
- **A host can win by removing the leader.** After the last hand's cards were shown, Ann, on 14 chips, removed a player on 122. The results said "You and Cy tied for the win", and listed the leader last as "Left", with nothing to say that he was removed.
- **An invisible character gets round the rule on names.** "You" with U+200B after it gets no number, so everyone reads "You took the pot with 19." when that player wins, and "Hand by hand" has two columns headed "You". Two Sams can look the same in that way too.
- **Two ordinary names can be cut to the same words.** A stare at Christopher Anderson and one at Christopher Andrews both read "Christopher And…", on the table and in "Hand by hand", even on a wide screen. So you can't tell who was stared at.
- **A removed regular can't always be seated again,** though the confirmation offers that. With five people and Clover playing, the host removed Clover and pressed "Add a regular". That seated Bramble, and the table was then full.
- **Someone who was removed can still follow which hand it is,** from how their moves are refused. It takes a script.

### What I tried
- On the built server, 39 random games (402 hands) at six tables at once, with people and regulars coming, going, being removed and handing tables on, and with the server killed between rounds. A separate model checked the chips, pots, stares, openers, ears and new habits, and that no view had its own ear or a rival's bet. Four of those games were begun by two earlier releases (2e2d0d7 and 5b8be42), each with a latecomer waiting.
- A stranger, an admin, an old invitation, a removal repeated after a restart, eight copies of a move at once, seats out of range, names with HTML, line breaks or nothing visible, inviting an address that has an account, and whether a restart repeats the shuffle.
- On the page, two tabs left open through four random runs of 330 steps, compared every tenth step with fresh ones, and pictures of six players on a desktop and a phone.
- In a scratch copy, two planted slips: no finished hand changes anyone's chips, and the server swaps "stay" and "fold". All 212 claims were still proved, so README.md now says that those links are only tested.
