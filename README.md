# The Twitching Ear

The Twitching Ear is a card bluffing game that two to six friends play in their browsers. In each hand you get two cards and stay in or fold, and the highest total takes the pot. Everyone also has a hidden habit, such as twitching on a pair, and you can see every ear but your own.

Once you've learned a rival's habit you can *stare* at them, which is a side bet on their cards. If you notice which of your own hands draw stares, you can name your habit, win chips and get a new one. Your notebook keeps the evidence. Whoever has the most chips after the last hand wins.

A host opens a table and shares its link, and friends can arrive, leave and come back during a game. The house's *regulars*, who are played by the server, can fill the empty seats. They sometimes feint or hold back, so their stares are clues and not certainties. The page explains the game under "How to play", and NOTES.md has the detailed rules.

## Your first game
You need Stet and Node 22.15 or later. In this example, Ann and Bo share one computer. To play with a friend who is somewhere else, see "Putting it online".

1. Start the server from this folder, and leave it running. The first build takes a few minutes, and it's ready when it prints "Open http://127.0.0.1:8081".

       stet run --watch

2. Ann opens http://127.0.0.1:8081 and presses "Create an account". She enters ann@example.com, her name and a password such as `twitching-ears`, and presses "Join".
3. The page says that it has emailed her a code, but this server prints its mail in the terminal instead. She types the code from there under "Code", and presses "Join" again. It differs each time, and looks like this:

       mail: not sent, to "ann@example.com": "Your code to join"
       mail:   jub4-qyjp-e5j9

4. Under "Host a table", she names the table "Fridays" and presses "Open the table". She then presses "Copy link".
5. Bo opens that link in a private window or another browser, so that he isn't signed in as Ann. He creates an account for bo@example.com in the same way, and presses "Take a seat".
6. Ann presses "Deal the first hand". Both now see "Hand 1 of 20", their own cards and the other's ear. It's Ann's turn, so she presses "Stay in for 2" or "Fold".

To try the game by yourself, press "Play a practice game" after step 3, which seats you with two regulars.

## What's proved, and what's only tested
A proof covers every input, and a test covers just the ones that it tries. SPEC.md has four rules, and all four are proved of the server:
- You're never shown your own twitches.
- You're never shown anyone's habit while it's active.
- An ear twitches on exactly those hands that meet its habit's condition.
- A habit that has been named is replaced, and only from the next deal.

It's also proved that the pot goes to the highest total that stayed in, that no chip is made or lost, that nobody plays for another person unless they're away or have kept the table waiting, and that a full game's places go to those in its final hand.

The page is only tested, and so is how the regulars play. It's also only tested that the server passes each request to the game as it was sent, that each habit's condition matches its words, that the shuffle is fair, and that a showdown, a deal or a game's end reveals no more than it should. The proofs leave out a call that panics and how long a reply takes, and they trust Stet's store and sign-in.

    stet prove          # proves the claims
    stet test           # checks the code and runs its tests, a few of which need Chromium

The rest of this section has the details.

### Proved about secrets
- You see a game from your own seat, and never see your own twitches. You see just the hands that you were dealt into, in order, with every rival's ear and everyone's choice. You see a rival's cards just when that hand is over.
- Nothing that you see depends on these secrets:
  - anyone's active habit, until the game is over
  - your own twitches, and the deals to come
  - a rival's face-down cards, notes, sealed or wrong guesses, or what their stare bet on, though everyone learns whether a stare or a guess was right once it's settled
  - a regular's *whim*, which is the chance that has them feint or hold back in a hand
  - the cards, ears and moves of a hand that you missed, though you may learn who was dealt in, what everyone's chips came to, and whether a habit that you'd seen in play was replaced
- Nor do those secrets affect the server's answers about your tables, or whether and how it refuses a move. Whether it refuses to seat you or a regular, or to let you leave, doesn't depend on the game at all. The host's other actions, such as removing someone, aren't covered, apart from ending the game.
- While you're waiting or have left, those answers tell you no more than who has come and gone, which hand it is of how many, and whether that hand or the game is over. Once the game is over, anyone at the table who was dealt in sees it from their seat again.
- Someone who has no seat at a table, and was never dealt into its game, can't tell which hand it's at or whether that hand is over. Whatever they ask or try, they get the same answer however the game stands.
- A move, or someone's coming or going, lets no secret slip into what the hand's players see afterward. That isn't proved of the house's turns, of a move that finishes a hand, deals or ends the game, or of the habit that the move itself names.
- A regular stares, guesses and chooses from just what a person in their seat would see. All else that they use is their own whim in this hand, and only for the stare.

The requests and moves that these cover are listed by hand, in src/privacy.stet, src/strangers.stet and src/game/move_secrets.stet, so a new one isn't covered until it's added.

### Proved about play
These are about the game itself. That the server hands it each request, and as it was sent, is only tested.
- Each ear twitches just when its habit fits the cards. That each habit's condition matches its words is only tested.
- A finished hand's whole pot goes to those who stayed in with the highest total, and a tie splits it evenly. Stares and guesses pay what NOTES.md says. The size of the ante and the cost of staying in are only tested.
- No chip is made or lost. Each player starts with 50, and gains or loses nothing in a hand that they weren't dealt into. That what a hand pays each player is added to that player's chips is only tested.
- You can choose on your turn, stare once at a rival whose cards are face down, and guess, and each is recorded as you made it. The exception is that the last one in can't fold.
- The game moves on once the last player is ready. After a minute's wait, any other player who isn't sitting out can hurry it, unless the turn is the house's to take.
- Someone who leaves is no longer playing or waiting. If they sit down again, they get their own seat back, with its habit and notes, and aren't sitting out. That the next hand is dealt when the only player it was waiting for leaves is only tested.
- A newcomer waits for the next deal, provided that the game's shuffle drew enough habits for them to have one. That a new game's always does is only tested.
- A regular who holds back doesn't stare. One who feints does, and never at themselves.
- A name that's free is left as it is, and any other gets the lowest number from 2 up that frees it. That each person's name starts from their account's, or from the one that they had in this game, and is numbered that way, is only tested.

### Proved for every request and background job
These cover any that's added later, and are also checked on every save.
- Only the host starts a game. It begins at its first deal, with those at the table, and isn't replaced until it's over.
- A seat in a game stays its player's. A new seat is added only at a deal, at the end of the order, for someone who was waiting and has never had one, so nobody brings 50 chips twice. Each hand is dealt to just those who haven't left, and to at least two.
- People come to a game and go for themselves, except that the host seats the regulars and can remove anyone.
- A game ends only between hands, and before its last hand only if the host ends it or fewer than two would be dealt in. Once it's over it never changes, and it can't be cleared away sooner.
- When a game reaches its full length, the places go to just those who were dealt into its final hand, whoever comes or goes after that deal. If it ends sooner, they go to those who still have a seat. That the page ranks those players by their chips is only tested.
- Hands are dealt one at a time, as they were shuffled. Dealt cards, twitches, whims, choices and stares never change.
- A guess stays sealed until the next deal or the end, and is then judged truly. A deal replaces a habit just when its owner has named it, with a different one that the shuffle picked. Nothing else changes a habit.
- Nobody changes another player's choice, stare, guess, readiness or notes. The exceptions are that the house takes a regular's turn, that a deal clears readiness and the notes on a replaced habit, that someone who is removed is no longer ready, and that someone who sits out or has left is folded, or takes the pot as the last one in.
- A choice is made only on its player's turn, and a stare only while the cards are face down. Turns go round the table from the opener, and each deal passes the opening to the next who is dealt in.
- Only those who are in a hand, and haven't left, can play it. The house takes only the turn of a regular, or of someone who sits out or has left, and never deals. Anyone else can only come or go, though a host can also end the game, or bring on a deal by removing a player.
- Someone is made to sit out only when their turn has lasted a minute. Unless the host ends it, a game moves on only when every other person in the hand is ready, sitting out or gone, or has had a minute.
- A guest changes nothing about a table but their own seat, so only the host changes its invitation. Nobody seats another person, or opens a table in their name.
- A table's host is a person who is seated there. Only the host hands it on, and that changes nothing else about the table.
- Whoever sits down has a name that nobody else has at the table or in its game under way, and that isn't "you". They keep it for as long as they keep the seat. Which names count as the same is only tested. Seats that were taken before this rule may still share a name.

### Only checked on every save
A change that broke one of these would be refused.
- Nobody has two seats at a table.
- Those who are in a game, or waiting to join it, are those at its table.
- Only the host clears away a finished game.
- Only staff set someone else's name.

### Only tested
- Finishing a hand, dealing and ending a game reveal no more than they should. Whole generated games try that for habits and whims, in any seat and with people coming and going, with the regulars' reactions held the same. Scenes on the server try it for bets, guesses and notes, and check that a move doesn't show rivals which habit it named.
- The regulars play as NOTES.md says, down to whom a feint is at and what it bets on. Each whim has its stated odds, and doesn't follow from anything else in the shuffle. In 200 games against two regulars, about 80% of the hands that drew a stare were twitches.
- Strangers are kept out of the table itself, a seat takes an invitation, an old invitation stops working, and nobody is handed a 21st table. The rest of who may do what is only tested too.
- Each game gets a fair shuffle of its own, and the house takes its turns on time.
- A view reports the right stares, guesses, chips, counts of hands and people who are waiting.
- The page shows what it should. That includes the notebook's sorting, its count of stares, which agrees with "Hand by hand", whose hare is whose, and the order of the results.
- The table says who has stayed in, whoever sits out or leaves, and what you're told before you leave or end a game comes true. Generated scenes try both.
- Every screen fits, with the rivals' cards in line and apart, at twelve widths from 320 pixels up.
- Games that earlier releases saved still open and play to their end, or keep their results.
- The app copes with screens that are behind, races, lost replies and restarts. An account's calls are limited, and no request gets a 500.

## Limits
**Scores and places**
- No score lasts from game to game, and someone who leaves for good never sees the results.
- Before the final deal, a host can remove a leader, who then gets no place. A leader can also stay away, pay no antes and come back in time to win.
- The host can remove a player during the final hand too. Anyone who goes then keeps a place, but is folded if they haven't chosen yet, and the lost pot can make it a lower one.

**Tables and waiting**
- Nobody can take over from a host who vanishes or is disabled.
- A latecomer waits for as long as every person in the game sits out.
- The server's downtime counts against a player's minute.
- "Add a regular" seats the first who is free, who may not be the one just removed.
- A note that's made just as a hand is dealt is refused.

**Names**
- Two long names can be cut to the same words, and a name in Hebrew can scramble a stare's words.
- Letters that merely look alike count as different. So "Sam" with a Cyrillic "а", or with an invisible character in it, gets no number beside a plain "Sam".

**Secrets**
- Players can draw conclusions from what they do see. A regular's stare is a good clue to a twitch, a regular's stare at a third player's still ear must be a feint, and everyone's chips say something about the hands that you missed.
- Nothing stops friends from telling each other what they see, or one person from taking two seats with two accounts.
- Whoever can read the server's data folder can read the habits, the whims and the cards.

## Where things are
- src/game/ is the game, as plain functions. game.stet has its type, and moves.stet, dealing.stet, chips.stet, pace.stet and seating.stet say how it's played. seeing.stet says what a player is shown, secrets.stet and hand_secrets.stet what they may know, and fair_play.stet how a game may change.
- src/state.stet has the saved data and lists its rules, which are in table_rules.stet and game_rules.stet. src/access.stet says who may see and do what, and is where a request opens or changes a saved game.
- The page calls tables.stet, seats.stet, games.stet and playing.stet in src/, and privacy.stet and strangers.stet prove that those keep a game's secrets.
- share/ has the habits, the stakes and the types that both sides use.
- site/ is the page, which starts in site/src/app.stet. The screen of a game is in site/src/game/.
- Most tests are in a .tests file beside their code. The *scenes* in src/ run the real page against the real server, and src/scenes.tests has their helpers.
- Accounts are the starter's. Anyone can join, with a code that's mailed to them. Staff invite and disable people, and admins give roles and can demote or disable each other. Neither can see into a table.

The page uses Stet's look, dialogs, menus, tabs, toasts, avatar, icons and data table. A habit is picked from plain buttons and not a select or a combobox, since all twelve have to stay in view beside the evidence. The standings are portraits and not a table. There are no keyboard shortcuts, since a stray key would fold a hand, and no resizable panes, since neither the table nor the notebook has a use for more room.

## Putting it online
Stet's pages are experimental, and `stet doc KNOWN.pages` lists their known bugs.

For a hosting service, run `stet release --verify --target x86_64-linux-gnu` and then `stet deploy docker`, which adds a Dockerfile and out/backup. Ship everything in out/, and give it these settings. `stet doc DEPLOY BACKUPS` has the rest. Take a backup before an upgrade, since a release from before the final hand settled the places won't open a game that this one has saved.
- HOST=0.0.0.0 serves other machines, and PORT is 8080 by default. HOSTS lists the names that people call it by, separated by commas, such as notes.example.com or a router's nas.lan or nas.fritz.box. The server refuses any other, apart from an address or a local name such as localhost.
- STET_BEHIND_PROXY=https says that a proxy in front of it handles TLS. With no proxy, as on a local network, set it to `none`. Passwords and cookies then travel unencrypted.
- DATA is the folder that it saves in, which has to be on a disk that lasts. After the first start, set DATA_THERE=1, so that it won't start empty if that disk is missing. Back it up with `out/backup --from FOLDER --to NEW_FOLDER`, and never with cp.
- ADMIN_EMAIL and ADMIN_PASSWORD add an admin. Use an address that's yours, since its mail can reset the password. If no admin can sign in, a new address adds another.
- SMTP is the mail relay's HOST:PORT, and SMTP_LOGIN is user:password@HOST if it needs a login. MAIL_FROM is the sender's address, and SITE_URL is where a mail's links lead. A built server starts without these, but nobody can join until it has them. To try one on your own machine, SMTP=log prints the mail.
