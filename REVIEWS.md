# Reviews

## 2027-01-09, of ecbc4ff
I found no secret shown, no chip miscounted, no lost data and no panic. There are two small bugs, both in what a confirmation promises.

### Bugs
1. **"End the game" says that the chips stand, and then they change, and so can the winner.**
   - Input: Ann hosts Bo, whose habit is "Odd total". In hand 1, Bo seals a guess of "Odd total", both stay in, and Ann takes the pot. The table shows Ann 53 and Bo 47. Ann picks "End the game" in the More menu, and confirms.
   - Right answer: she's told that sealed guesses will still be judged and paid, since NOTES.md has them judged at the game's end. She can't see a rival's sealed guess, and can't undo the ending.
   - What it did: it said "The chips stand as they are, and every habit is revealed." The results then said "Bo won the game", with Bo 51 and Ann 49.
2. **"Leave this table" says that the game goes on, when leaving ends it.**
   - Input: Ann and Bo are playing alone. Hand 1 of 12 is over, and Ann has pressed "Next hand". Bo picks "Leave this table", and confirms.
   - Right answer: he's told that this will end the game, since NOTES.md ends it when fewer than two would be dealt in.
   - What it did: it said "The game goes on without you. If you sit down again before it ends, you carry on with your chips." The game ended at once, with Bo marked "Left" and given no place, so he had no chance to come back.

### For the owner to decide
README.md or NOTES.md allows each of these, and I saw each happen.
- **A player can watch their own ear from a second account.** Bo passed the invitation to his other account during hand 1. It was dealt into hand 2 without the host's say, and was shown Bo's ear. The table does see the extra player.
- **A host can win by removing the leader.** After the last hand's cards were shown, Ann, on 14 chips, removed a player on 122. The results said "You and Cy tied for the win", and listed the leader last as "Left", with nothing to say that he was removed.
- **An invisible character gets round the rule on names.** "You" with U+200B after it gets no number, so everyone reads "You took the pot with 19." when that player wins, and "Hand by hand" has two columns headed "You". Two Sams can look the same in that way too.
- **Two ordinary names can be cut to the same words.** A stare at Christopher Anderson and one at Christopher Andrews both read "Christopher And…", on the table and in "Hand by hand", even on a wide screen. So you can't tell who was stared at.
- **A removed regular can't always be seated again,** though the confirmation offers that. With five people and Clover playing, the host removed Clover and pressed "Add a regular". That seated Bramble, and the table was then full.
- **Someone who was removed can still follow which hand it is,** from how their moves are refused. It takes a script.

### What I tried
- On the built server, 39 random games (402 hands) at six tables at once, with people and regulars coming, going, being removed and handing tables on, and with the server killed between rounds. A separate model checked the chips, pots, stares, openers, ears and new habits, and that no view had its own ear or a rival's bet. Four of those games were begun by two earlier releases (2e2d0d7 and 5b8be42), each with a latecomer waiting.
- A stranger, an admin, an old invitation, a removal repeated after a restart, eight copies of a move at once, seats out of range, names with HTML, line breaks or nothing visible, inviting an address that has an account, and whether a restart repeats the shuffle.
- On the page, two tabs left open through four random runs of 330 steps, compared every tenth step with fresh ones, and pictures of six players on a desktop and a phone.
- In a scratch copy, two planted slips: no finished hand changes anyone's chips, and the server swaps "stay" and "fold". All 212 claims were still proved, so README.md now says that those links are only tested.

## 2027-01-09, of 528bbfd
This looked where the review above didn't. The code hasn't changed since, so its two bugs are still open. I too found no secret shown, no chip miscounted, no lost data and no panic. There are four more bugs, all in what the page shows, and only the first can cost anyone chips.

### Bugs
1. **A player who stays in and then sits out looks as if they're out of the hand.**
   - Input: Bo, Cy and Ann are playing, and choose in that order. Bo presses "Stay in for 2", and then "Sit out" in the More menu. Cy folds, and it's Ann's turn.
   - Right answer: Ann's table says that Bo has stayed in. His choice stands, she has to beat him, and README.md says that you see everyone's choice.
   - What it did: it said "Sitting out" under Bo and "Folded" under Cy, so Ann seemed to be the only one left. No word on her screen said that Bo was in. In a game of four, one who had stayed in and one who had folded both read "Sitting out", and differed only in their chips and in how dim their cards were. Both then left and read "Has left", and the one who had stayed in took the pot of 10. Anyone can do this on purpose, to lure a weak hand in.
2. **A name in Hebrew scrambles the words of a stare.**
   - Input: Ann stares at שרה, betting on "14 or more".
   - Right answer: "Staring at", the name, a colon, and then "14 or more".
   - What it did: from left to right it drew "Staring at 14", a colon, the name, and then "or more".
3. **The page doesn't fit a screen that's 320 pixels wide,** such as a small phone's.
   - Input: at that width, open the list of tables. Or in a game of six, seal a guess of "Both under 6".
   - Right answer: everything is in view without scrolling sideways, as it is at 360.
   - What it did: the page was 347 wide, and "Sign out" was cut to "Sign o". In the game, the × that withdraws the guess was off the screen, and the rivals' cards overlapped each other.
4. **Someone who waits for the next game is shown a hare that they don't get.**
   - Input: Ann, Bo and Cy are playing 12 hands, and Bo leaves after hand 11. Di sits down during hand 12, and is told "You'll be in the next game." Ann then starts that game.
   - Right answer: one hare throughout, since NOTES.md says that someone who is waiting "has the one that they'd be dealt in with".
   - What it did: Di's hare was orange while she waited, and cream once she was dealt in.

### For the owner to decide
README.md or NOTES.md allows each of these, and I saw each happen.
- **A leader can skip the game and still win it.** Cy won hand 1 and left. He sat down again after hand 12's cards were shown, and came first with 52 chips from "1 hand". Sitting out would have cost him 11 antes. Leaving cost nothing, and he needed only the invitation and a free seat.
- **The server's downtime counts against a player's minute.** It was stopped for 62 seconds during Bo's turn. As soon as it was back, Ann could fold him and make him sit out, though he'd had no chance to move.
- **A latecomer can be promised a hand that never comes.** A host who was playing with two regulars sat out. Bo sat down, and over a minute later was still told "You'll be in the next hand." He can't ask for a deal, and the notice that nobody is left to ask for one doesn't show for those who sit out.
- **A table whose host is disabled can never start another game.** Its guests are still told "The host will deal when everyone's here."
- **A note made just as a hand is dealt is refused.** On a line that was a second slow, Ann crossed out two of Bo's habits as he pressed "Next hand". Both marks were undone, though his habit hadn't changed. She was told "The next hand has been dealt."

### What I tried
- In Chromium, on the built server: a double click, a double tap and a held Enter on "Next hand", a click just as a deal changes the button, a session that ends under an open dialog, a second account in the same browser, wrong addresses, and plain HTTP under a local network's name.
- Pictures of hand 30 with six players, at 320 wide, on a phone held sideways and in dark mode, with Hebrew, Arabic and emoji in the names.
- Whether a rival's sealed guess or note causes any traffic on your page, or shows in the stamp that it follows changes by. Neither does.
- About the largest game there can be: 30 hands, with five new people called Sam in each, for 146 seats. The chips added up, the names all differed, no choice took over 6 ms, and "Hand by hand" opened in about half a second.
- Accounts: joining with an address that's invited or taken, staff inviting again or deleting an invited admin, deleting an account that's in use, an ADMIN_EMAIL that a member already has, and a practice game at the limit of 20 tables.
- README.md's steps for going online, in a scratch copy. The release was built and its tests passed. This toolchain lacks the extra tools that `--verify` and `stet deploy docker` need, so those and the backup weren't tried.
