# Notes

## Open questions
- **May a regular's stare give away a player's own twitch?** Today it does, since a regular stares
  only at a twitching ear, and nearly always once they've learned it. In 200 simulated practice games,
  all 981 hands that drew a stare were twitches, and from the eleventh hand on, the stares matched the
  player's ear in 1,997 hands of 2,000. It's kept as a way that "others react", which a sharp friend
  would copy. If "never shown their own twitches" forbids it, regulars have to bluff by a secret
  chance, which costs them chips and makes a habit harder to name.
- **Should the host approve each seat?** Today anyone with the invitation sits down. So a player can
  seat a second account and watch their own ear from it. And only a removal changes the invitation,
  so someone who leaves first can keep coming back, until the host opens another table.
- **Must the names at a table differ?** Today two players can both be "Sam", or one can be "you",
  which makes "Staring at you" misleading. The alternative is to refuse the seat, or number them.
- **May a player see their own twitches once a habit is over?** "While it's active" could be read
  as allowing that. They never do. They're told the old habit, and can work the twitches out.
- **When is a player told that they've named their habit?** It stays active until the next deal, so
  saying "right" any sooner would show them an active habit. A guess is therefore sealed, and judged
  at the next deal, or as the game ends.
- **How do others "react"?** Staying and folding say very little, so there's also the *stare*: a side
  bet on a rival's cards, which everyone sees being made. It pays a rival to use what they've
  learned, and using it gives the ear's owner a clue.
- **Are folded cards shown?** Yes, once the hand is over. Otherwise a habit that goes with bad cards
  could hardly be learned.

## Rules that always hold
Secrets
- Nobody is shown their own twitches, though a rival's stare may give one away.
- Nobody is shown anyone's habit while it's active. That includes the host and the site's admins.
- Nobody sees a rival's cards until the hand is over, or anything of the deals to come.
- Only you see what your stare bet on, what you guessed wrongly, and what you've crossed out.
- Only the people at a table see it, though its invitation shows its name and who is there. Only those
  who were dealt in see its game. There are no spectators, since they'd see every ear.
- The house's regulars know only what a person in their seat would.

Play
- An ear twitches on exactly those hands that meet its habit's condition.
- A habit changes only when its owner has named it, and only from the next deal. The new one is
  drawn by chance, and is never the same as the old.
- Cards that have been dealt never change, and nor does a choice or a stare that's been made.
- A guess stays sealed until the next deal or the game's end, and is then judged truly.
- A game ends only between hands: after its last, or sooner if the host says so. It then never changes.
- The pot goes to the highest total among those who stayed in.
- No chip is made or lost.
- You act only for yourself, on your turn, and in the hand that your screen showed. The exception is
  that someone who keeps the table waiting, or sits out, is folded. Nobody else makes them pay to
  stay in, unless they're the last one in and so take the pot.
- Only you say that you're ready, or change your notes. A deal clears everyone's readiness, and their
  notes on any habit that it replaces.

Tables
- Nobody gets a seat without the table's invitation, or has two. A table seats six.
- Only the host starts a game or ends it early, seats a regular, removes someone or closes the table.
- A game's players keep their seats, and their table, until it's over.

## Other rules that a player would notice
- Anyone with an account can host, up to 20 tables at a time.
- Everyone at a table can pass its invitation on. Removing a person changes the invitation, so that
  they can't use it to come back.
- Someone who joins during a game waits for the next. Nobody leaves or is removed from a game that
  they're playing in, and a table can't be closed during one.
- A game has 12, 20 or 30 hands, and the host can end it early between two of them. Starting another
  game replaces the last one's results.
- The deck has four each of 1 to 10, and is shuffled for every hand.
- Everyone starts with 50 chips. Chips can go below zero, so nobody is knocked out.
- The ante is 1 chip, and staying in costs 2 more. The first turn moves round by a seat each hand.
- If everyone else has folded, the last player takes the pot, even if they're sitting out.
- Equal totals split the pot. Odd chips go to the winners who chose first.
- Habits are drawn independently, so two players may have the same one.
- A player may stare once in a hand, even after folding, and whether or not the ear is twitching. A
  right stare takes 2 chips from its target, and a wrong one pays them 3.
- A player may have one sealed guess in a hand, and can change or withdraw it until it's judged. A
  right one takes 4 chips from each rival, and a wrong one pays each of them 1.
- The next hand is dealt when everyone is ready. After a minute's wait, any other player can deal it
  anyway, or fold the player whose turn it is, who then sits out until they say that they're back.
- A table's tab says "Your turn" in its title. In the background it checks every ten seconds, though
  a browser may slow that to once a minute.
- Someone who sits out still pays the ante, and their ear still twitches.
- The house takes two seconds over a regular's turn, or the turn of someone who sits out. Regulars are
  always ready, but no hand is dealt unless a person asks for it.
- A regular stares only at a twitching ear, and only when fairly sure.
- The notebook sorts the evidence, but never rules a habit out, apart from your own wrong guesses. Its
  page on a player starts afresh when they get a new habit.
- When a game ends, everyone who played sees each player's last habit. Equal chips share a place.
- Staff and admins look after accounts, and have no powers at any table.
- An account may make 50 calls a second, in bursts of up to 250, and have 32 open at once.
