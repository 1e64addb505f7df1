# Notes

## Open questions
None.

## Rules that always hold
Secrets
- Nobody is shown their own twitches, even once the habit is over. A regular's stare is a clue to
  them, and never a certainty.
- Nobody is shown anyone's habit while it's active. That includes the host and the site's admins.
- Nobody sees a rival's cards until the hand is over, or anything of the deals to come.
- Only you see what your stare bet on, what you guessed wrongly, and what you've crossed out.
- Only the people at a table see it, though its invitation shows its name and who is there. Only those
  who were dealt in see its game. There are no spectators, since they'd see every ear.
- Nobody is shown whether a regular feinted or held back, or whether they will. That chance is drawn
  separately for each regular, hand and game, and follows from nothing that a player ever sees.
- Apart from their own chance in this hand, a regular knows only what a person in their seat would.

Play
- An ear twitches on exactly those hands that meet its habit's condition.
- A habit changes only when its owner has named it, and only from the next deal. The new one is
  drawn by chance, and is never the same as the old.
- Cards that have been dealt never change, and nor does a choice or a stare that's been made.
- A guess stays sealed until the next deal or the game's end, and is then judged truly.
- A game ends only between hands: after its last, or sooner if the host says so. It then never changes.
- The pot goes to the highest total among those who stayed in.
- No chip is made or lost.
- You act only for yourself, on your turn, and in the hand that your screen showed. The exception is
  that someone who keeps the table waiting, or sits out, is folded. Nobody else makes them pay to
  stay in, unless they're the last one in and so take the pot.
- Only you say that you're ready, or change your notes. A deal clears everyone's readiness, and their
  notes on any habit that it replaces.

Tables
- Nobody gets a seat without the table's invitation, or has two. A table seats six.
- Only the host starts a game or ends it early, seats a regular, removes someone, changes the
  invitation or closes the table.
- Whoever sits down gets a name that nobody else at the table has, and that isn't "you". They go by it
  at that table and in its games for as long as they keep the seat.
- A game's players keep their seats, and their table, until it's over.

## Other rules that a player would notice
- Anyone with an account can host, up to 20 tables at a time.
- Everyone at a table can pass its invitation on, and the host doesn't approve each seat.
- The host can change the invitation at any time, during a game too, after confirming. Removing a
  person changes it as well, and leaving doesn't. The old link and code then answer like any unknown
  code, and everyone keeps their seat and sees the new one. During a game it's in the More menu.
- If a person or a regular sits down with a name that someone at the table has, or with "you", it gets
  a space and the lowest number from 2 up that makes it differ from every name there. That includes a
  host who opens a table. Nobody is refused for their name, and their account's is unchanged.
- Names are compared without capitals or spaces at either end, and a run of spaces counts as one.
  Seats that were taken before names had to differ keep theirs.
- A name that's too long for its place on the page is cut short, but its number still shows.
- Someone who joins during a game waits for the next. Nobody leaves or is removed from a game that
  they're playing in, and a table can't be closed during one.
- A game has 12, 20 or 30 hands, and the host can end it early between two of them. Starting another
  game replaces the last one's results.
- The deck has four each of 1 to 10, and is shuffled for every hand.
- Everyone starts with 50 chips. Chips can go below zero, so nobody is knocked out.
- The ante is 1 chip, and staying in costs 2 more. The first turn moves round by a seat each hand.
- If everyone else has folded, the last player takes the pot, even if they're sitting out.
- Equal totals split the pot. Odd chips go to the winners who chose first.
- Once a hand is over, all its cards are shown, including those that were folded.
- Habits are drawn independently, so two players may have the same one.
- Others react to an ear with a *stare*: a side bet on a rival's cards, which everyone sees being made.
- A player may stare once in a hand, even after folding, and whether or not the ear is twitching. A
  right stare takes 2 chips from its target, and a wrong one pays them 3.
- A player may have one sealed guess in a hand, and can change or withdraw it until it's judged. A
  right one takes 4 chips from each rival, and a wrong one pays each of them 1.
- The next hand is dealt when everyone is ready. After a minute's wait, any other player can deal it
  anyway, or fold the player whose turn it is, who then sits out until they say that they're back.
- A table's tab says "Your turn" in its title. In the background it checks every ten seconds, though
  a browser may slow that to once a minute.
- Someone who sits out still pays the ante, and their ear still twitches.
- The house takes two seconds over a regular's turn, or the turn of someone who sits out. Regulars are
  always ready, but no hand is dealt unless a person asks for it.
- In eight hands of ten, by chance, a regular stares only at a twitching ear, and only when fairly
  sure. In one they hold back, and stare at nobody. In one they feint: they stare at a rival picked
  by chance, each equally likely, with whichever of the twelve bets they think likeliest to be right.
  A feint looks, takes as long and pays like any other stare. In a game that began before regulars
  could feint, they never feint or hold back.
- The notebook sorts the evidence, but never rules a habit out, apart from your own wrong guesses. Its
  page on a player starts afresh when they get a new habit.
- When a game ends, everyone who played sees each player's last habit. Equal chips share a place.
- Staff and admins look after accounts, and have no powers at any table.
- An account may make 50 calls a second, in bursts of up to 250, and have 32 open at once.
