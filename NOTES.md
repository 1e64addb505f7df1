# Notes

## Rules that always hold
Secrets
- Nobody is shown their own twitches, even once the habit is over. So a stare at you is never shown
  with your ear, or counted by it. A regular's stare is a clue to them, and never a certainty.
- Nobody is shown anyone's habit while it's active. That includes the host and the site's admins, and
  holds however people come and go.
- Nobody sees a rival's cards until the hand is over, or anything of the deals to come.
- Only you see what your stare bet on, what you guessed wrongly, and what you've crossed out.
- Only the people at a table see it, though its invitation shows its name and who is there. Someone who
  has never sat there can't tell which hand its game is at, or whether that's over.
- Nobody sees the cards, ears or moves of a hand that they weren't dealt into. There are no spectators,
  since they'd see every ear.
- Nobody is shown whether a regular feinted or held back, or whether they will. That chance is drawn
  separately for each regular, hand and game, and follows from nothing that a player ever sees.
- Apart from their own chance in this hand, a regular knows only what a person in their seat would.

Play
- An ear twitches on exactly those hands that meet its habit's condition.
- A habit changes only when its owner has named it, and only from the next deal. The new one is
  drawn by chance, and is never the same as the old.
- Cards that have been dealt never change, and nor does a choice or a stare that's been made.
- A guess stays sealed until the next deal or the game's end, and is then judged truly.
- Until a hand is over, its players can read who has stayed in.
- The pot goes to the highest total among those who stayed in.
- Each player brings 50 chips to a game, once, and their chips change only through hands that they
  were dealt into. No chip is made or lost.
- You act only for yourself, on your turn, and in the hand that your screen showed. The exception is
  that someone who keeps the table waiting, sits out or has left is folded. Nobody else makes them pay
  to stay in, unless they're the last one in and so take the pot.
- Only you say that you're ready, or change your notes. A deal clears everyone's readiness, and their
  notes on any habit that it replaces. Someone who gives up their seat is no longer ready.
- A game ends only between hands: after its last, or sooner if the host says so or fewer than two
  would be dealt in. It then never changes.
- Once the final hand is dealt, the places go to just those who were dealt into it, whoever then comes,
  goes or ends the game. If a game ends sooner, they go to those who have a seat as it ends.

Tables
- Nobody gets a seat without the table's invitation, or has two. A table seats six.
- A table always has one host, a person seated there, and only the host hands it on.
- Only the host starts a game or ends it early, seats a regular, removes someone, changes the
  invitation or closes the table. Staff and admins have no powers at any table.
- Whoever sits down gets a name that isn't "you" and isn't taken, and goes by it at that table for as
  long as they keep the seat. A name is taken while its owner has a seat there, and once they've been
  dealt in, until that game is over.
- A game keeps its table until it's over, so the table can't be closed before then.

## Other rules that a player would notice
Tables
- Anyone with an account can host, up to 20 tables at a time. Each practice game is at a new table.
- The host can hand the table to another person seated there at any time, after confirming, unless
  that person hosts 20 already. They aren't asked, and the old host becomes a guest. A host who is
  waiting to be dealt in has all of a host's powers.
- Everyone at a table can pass its invitation on, and the host doesn't approve each seat.
- The host can change the invitation at any time, after confirming. Removing a person changes it too,
  and leaving doesn't. The old link and code then answer like any unknown code, and everyone keeps
  their seat and sees the new one.
- A name that's taken, a regular's or a new host's too, gets a space and the lowest number from 2 up
  that frees it, just for that table. So does "you". Names are compared without capitals or spaces at
  either end, and a run of spaces counts as one. A name that's too long to show is cut short, but
  keeps its number.
- An account may make 50 calls a second, in bursts of up to 250, and have 32 open at once.

Hands
- A game has 12, 20 or 30 hands. Starting another replaces the last one's results.
- The deck has four each of 1 to 10, and is shuffled for every hand.
- Habits are drawn independently, so two players may have the same one.
- The ante is 1 chip, and staying in costs 2 more. Chips can go below zero, so nobody is knocked out.
- If everyone else has folded, the last player takes the pot. When a pot is split, any odd chips go to
  the winners who chose first.
- Once a hand is over, all its cards are shown, including those that were folded.
- A player may stare once in a hand, even after folding, and whether or not the ear is twitching.
  Everyone sees the stare being made. A right one takes 2 chips from its target, and a wrong one pays
  them 3.
- A player may have one sealed guess in a hand, and can change or withdraw it until it's judged. A
  right one takes 4 chips from each rival who was dealt into that hand, and a wrong one pays each 1.

Waiting for a player
- Hurrying the game between hands deals the next. During a hand it folds the player whose turn it is,
  who then sits out until they say that they're back.
- Someone who sits out still pays the ante, and their ear still twitches.
- The house takes two seconds over a regular's turn, or the turn of someone who sits out. Regulars are
  always ready, but no hand is dealt unless a person asks for it.

Coming and going
- During a game, a guest can leave, and the host can remove anyone else or seat a regular. Leaving and
  removing ask for confirmation, and free the seat at once.
- Whoever sits down during a game is dealt in at the next deal, with a habit drawn by chance. If the
  game ends first, they were never in it.
- Someone who is waiting sees who is at the table, which hand it is and whether that's over, but no
  chips. They can't ask for a deal, and nobody waits for them. So if only regulars are left in the
  hand, the game rests until one of its people comes back or the host ends it.
- A leaver's hand is finished as if they sat out, even a regular's. Their choice, stare and guess
  stand, and they can be stared at until it's over. They get no cards from the next deal, and a habit
  that they named is still replaced.
- A leaver who sits down again during the same game, a regular too, has their name, chips, habit, notes
  and seat, and is neither sitting out nor ready. That's at once if there has been no deal since, and
  otherwise at the next deal. The next game's order is the order in which everyone last sat down.
- During a game, someone who asks to leave is told the first of these that applies: that they keep
  their place, if they were dealt into the final hand; just that the game goes on, if it's the final
  hand and they weren't; that it ends with this hand and they get no place, if fewer than two would be
  dealt in next; or else that they can come back before the last deal. If another of those applies by
  the time that they confirm, they're asked again.

The regulars
- In eight hands of ten, by chance, a regular stares only at a twitching ear, and only when fairly
  sure. In one they hold back, and stare at nobody. In one they feint: they stare at a rival picked
  by chance, each equally likely, with whichever of the twelve bets they think likeliest to be right.
  A feint looks, takes as long and pays like any other stare.

What the page shows
- During a game, the seats and the invitation are in the More menu.
- A table's tab says "Your turn" in its title. In the background it checks every ten seconds, though
  a browser may slow that to once a minute.
- The table gives a player's choice or winnings first, and then whether they sit out or have left, as
  in "Stayed in, sitting out" or "Won 8, has left". Someone who is ready is just "Ready".
- A guess is announced only to those who were dealt into both its hand and the next, or in the results
  if its hand was the last.
- On a phone, up to five rivals share one row, and guesses are announced below your buttons. "Hand by
  hand" is all that may scroll sideways.
- During a game, a player has the same hare in the list of seats as on the table. Someone who waits
  for the next hand has the one that they'd be dealt in with, but someone who waits for the next game
  may get another. Between games, the list has the next game's.
- The notebook has a page for each player in this hand. It sorts the evidence, but never rules a habit
  out, apart from your own wrong guesses. A page starts afresh when its player gets a new habit, even
  if you were away then.
- "Hand by hand" says what the ear of a stare's target was doing, unless it's yours. A rival's page in
  the notebook, a regular's too, counts their stares at a twitching ear and at a still one from that,
  right or wrong. With none it says "No stares to go by yet.", as it always does in a game of two. The
  count lasts the whole game, through new habits and coming and going.
- Before ending a game, the host is told that any sealed guesses are judged and paid first. The words
  are the same whether or not there is one.
- The results list everyone who was ever dealt in, with their chips, last habit and number of hands.
  Equal chips share a place, and those with no place come last, marked "Left". The count of habits
  that a player named is from your own hands only.

Games from earlier releases
- A table or a game from an earlier release may lack a later rule. In a game from before people could
  come and go, a newcomer waits for the next game. In one from before regulars could feint, they never
  feint or hold back. In one that ended before the final hand settled the places, they went to those
  who had a seat. A seat from before names had to differ may have another's name, or "you", until its
  player leaves and comes back.
