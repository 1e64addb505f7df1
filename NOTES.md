# Notes

## Rules that always hold
Secrets
- Nobody is shown their own twitches, even once the habit is over. So a stare at you is never shown
  with your ear, or counted by it. A regular's stare is a clue to them, and never a certainty.
- Nobody is shown anyone's habit while it's active. That includes the host and the site's admins.
- Nobody sees a rival's cards until the hand is over, or anything of the deals to come.
- Only you see what your stare bet on, what you guessed wrongly, and what you've crossed out.
- Only the people at a table see it, though its invitation shows its name and who is there. Nobody
  sees the cards, ears or moves of a hand that they weren't dealt into. There are no spectators, since
  they'd see every ear.
- Someone who has never sat at a table can't tell which hand its game is at, or whether that's over.
- No way of coming or going shows anyone an active habit or their own twitches.
- Nobody is shown whether a regular feinted or held back, or whether they will. That chance is drawn
  separately for each regular, hand and game, and follows from nothing that a player ever sees.
- Apart from their own chance in this hand, a regular knows only what a person in their seat would.

Play
- An ear twitches on exactly those hands that meet its habit's condition.
- A habit changes only when its owner has named it, and only from the next deal. The new one is
  drawn by chance, and is never the same as the old.
- Cards that have been dealt never change, and nor does a choice or a stare that's been made.
- A guess stays sealed until the next deal or the game's end, and is then judged truly.
- A game ends only between hands: after its last, or sooner if the host says so or fewer than two
  would be dealt in. It then never changes.
- Until a hand is over, its players can read who has stayed in.
- Once the final hand is dealt, no coming or going changes who gets a place.
- The pot goes to the highest total among those who stayed in.
- Each player brings 50 chips to a game, once, and their chips change only through hands that they
  were dealt into. No chip is made or lost.
- You act only for yourself, on your turn, and in the hand that your screen showed. The exception is
  that someone who keeps the table waiting, sits out or has left is folded. Nobody else makes them pay
  to stay in, unless they're the last one in and so take the pot.
- Only you say that you're ready, or change your notes. A deal clears everyone's readiness, and their
  notes on any habit that it replaces. Someone who gives up their seat is no longer ready.

Tables
- Nobody gets a seat without the table's invitation, or has two. A table seats six.
- A table always has one host, a person seated there, and only the host hands it on.
- Only the host starts a game or ends it early, seats a regular, removes someone, changes the
  invitation or closes the table.
- Whoever sits down gets a name that nobody else at the table has, and that isn't "you". They go by it
  at that table and in its games for as long as they keep the seat.
- The name of anyone who has been dealt in stays taken until the game is over.
- A game keeps its table until it's over.

## Other rules that a player would notice
- Anyone with an account can host, up to 20 tables at a time. A practice game is at a new table, and
  is offered whether or not you have one.
- The host can hand the table to another person seated there at any time, after confirming, unless
  that person hosts 20 already. They aren't asked. The old host becomes a guest, and nothing else
  changes. A host who is waiting to be dealt in has all of a host's powers.
- Everyone at a table can pass its invitation on, and the host doesn't approve each seat.
- The host can change the invitation at any time, during a game too, after confirming. Removing a
  person changes it as well, and leaving doesn't. The old link and code then answer like any unknown
  code, and everyone keeps their seat and sees the new one. During a game it's in the More menu.
- If a person or a regular sits down with a name that someone at the table has, or with "you", it gets
  a space and the lowest number from 2 up that makes it differ from every name there. That includes a
  host who opens a table. Nobody is refused for their name, and their account's is unchanged.
- Names are compared without capitals or spaces at either end, and a run of spaces counts as one.
  Seats that were taken before names had to differ keep theirs.
- A name that's too long for its place on the page is cut short, but its number still shows.
- From 320 pixels wide, every screen fits without scrolling sideways, and the rivals' cards are in line
  and apart. "Hand by hand" may scroll within itself.
- On a phone, up to five rivals share one row, and the last hand's guesses are announced below your
  buttons. A guess is announced only to those who were dealt into both its hand and the next, or in
  the results if its hand was the last.
- Whoever sits down during a game is dealt in at the next deal, with 50 chips and a habit drawn by
  chance, at the end of the seating order. If the game ends first, they were never in it. In a game
  that began before people could come and go, they wait for the next game.
- Someone who is waiting sees who is at the table, which hand it is and whether that's over, but no
  chips. They can't ask for a deal, and nobody waits for them. So if only regulars are left in the
  hand, the game rests until one of its people comes back or the host ends it.
- During a game, even in its final hand, a guest can leave, and the host can remove anyone else or
  seat a regular. Leaving and removing ask for confirmation, and free the seat at once. The seats are
  in the More menu. A table can't be closed during a game.
- During a game, someone who asks to leave is told the first of these that applies: that they keep
  their place, if they were dealt into the final hand; just that the game goes on, if it's the final
  hand and they weren't; that it ends with this hand and they get no place, if fewer than two would be
  dealt in next; or else that they can come back before the last deal. If another of those applies by
  the time that they confirm, they're asked again.
- A leaver's hand is finished as if they sat out, even a regular's. Their choice, stare and guess
  stand, and they can be stared at until it's over. They get no cards from the next deal, and a habit
  that they named is still replaced.
- A leaver who sits down again during the same game has their name, chips, habit, notes and place in
  the order, and is neither sitting out nor ready. That's at once if there has been no deal since, and
  otherwise at the next deal. It goes for a regular too. The next game's order is the order in which
  everyone last sat down.
- If a leaver's name dates from before names had to differ, and is another's or "you", it's numbered
  when they come back.
- A game has 12, 20 or 30 hands, and the host can end it early between two of them. Starting another
  game replaces the last one's results.
- Before ending a game, the host is told that any sealed guesses are judged and paid first. The words
  are the same whether or not there is one.
- The deck has four each of 1 to 10, and is shuffled for every hand.
- Everyone starts with 50 chips. Chips can go below zero, so nobody is knocked out.
- The ante is 1 chip, and staying in costs 2 more. At each deal, the first turn passes to the next
  player in the seating order who is dealt in.
- If everyone else has folded, the last player takes the pot, even if they're sitting out.
- Equal totals split the pot. Odd chips go to the winners who chose first.
- Once a hand is over, all its cards are shown, including those that were folded.
- Habits are drawn independently, so two players may have the same one.
- Others react to an ear with a *stare*: a side bet on a rival's cards, which everyone sees being made.
- A player may stare once in a hand, even after folding, and whether or not the ear is twitching. A
  right stare takes 2 chips from its target, and a wrong one pays them 3.
- A player may have one sealed guess in a hand, and can change or withdraw it until it's judged. A
  right one takes 4 chips from each rival who was dealt into that hand, and a wrong one pays each 1.
- The next hand is dealt when everyone is ready. After a minute's wait, any other player can deal it
  anyway, or fold the player whose turn it is, who then sits out until they say that they're back.
- A table's tab says "Your turn" in its title. In the background it checks every ten seconds, though
  a browser may slow that to once a minute.
- Someone who sits out still pays the ante, and their ear still twitches.
- The table gives a player's choice or winnings first, and then whether they sit out or have left, as
  in "Stayed in, sitting out" or "Won 8, has left". Someone who is ready is just "Ready".
- The house takes two seconds over a regular's turn, or the turn of someone who sits out. Regulars are
  always ready, but no hand is dealt unless a person asks for it.
- In eight hands of ten, by chance, a regular stares only at a twitching ear, and only when fairly
  sure. In one they hold back, and stare at nobody. In one they feint: they stare at a rival picked
  by chance, each equally likely, with whichever of the twelve bets they think likeliest to be right.
  A feint looks, takes as long and pays like any other stare. In a game that began before regulars
  could feint, they never feint or hold back.
- The notebook sorts the evidence, but never rules a habit out, apart from your own wrong guesses. Its
  page on a player starts afresh when they get a new habit, even if you were away then. It has a page
  for each player in this hand, and it and the history have only the hands that you were dealt into.
- A rival's page, a regular's too, counts the stares that they made at a twitching ear and at a still
  one, right or wrong, once each hand is over. It counts just the stares that "Hand by hand" gives an
  ear for, so none at you and none from a hand that you missed. With none it says "No stares to go by
  yet.", as it always does in a game of two. The count lasts the whole game, through new habits and
  coming and going. Your own page has none, and nor does the dialog for a stare.
- "Hand by hand" says what the ear of a stare's target was doing, unless it's yours. The table doesn't.
- During a game, a player has the same hare in the list of seats as on the table. Someone who waits
  for the next hand has the one that they'd be dealt in with, but someone who waits for the next game
  may get another. Between games, the list has the next game's.
- The results list everyone who was ever dealt in, with their chips, last habit and number of hands.
  Equal chips share a place. The count of habits that a player named is from your own hands only.
- When a game reaches its full length, the places go to just those who were dealt into its final hand,
  even if it's the host who then ends it. If it ends sooner, or was over before there was this rule,
  they go to those who had a seat when it ended. The others come last, marked "Left".
- Staff and admins look after accounts, and have no powers at any table.
- An account may make 50 calls a second, in bursts of up to 250, and have 32 open at once.
