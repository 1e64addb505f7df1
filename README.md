# The Twitching Ear

A card bluffing game for two to six friends. Each hand you get two cards and stay in or fold, and the highest total takes the pot. Everyone also has a hidden habit, such as twitching on a pair, and you can see every ear but your own. Learn a rival's habit and you can *stare* at them, which is a side bet on their cards. Notice which of your hands draw stares, and you can name your own habit, win chips and get a new one. Your notebook keeps the evidence, and counts how often each rival stares at a twitching ear and at a still one.

A host opens a table and shares its link. The house's regulars, who are played by the server, can fill empty seats. They sometimes feint or hold back, so their stares are clues and not certainties. Friends can arrive, leave and come back during a game, and the host can hand the table on. The page has the rules under "How to play", and NOTES.md has the details.

    stet run --watch    # serves it at http://127.0.0.1:8081, and prints the codes that it would mail
    stet test           # checks the code and runs its tests
    stet prove          # proves its claims

It needs Node 22.15 or later, and no settings. The tests of the layout need Chromium. Create an account, and press "Play a practice game".

## How sure are the rules?
The proofs are about the server, and not what the page draws. They leave out a call that panics and how long a reply takes, and they trust Stet's store and sign-in.

**Proved about secrets**
- You see a game from your own seat, and never see your own twitches. You see just the hands that you were dealt into, in order, with every rival's ear and everyone's choice. You see a rival's cards just when that hand is over.
- Nothing that you see depends on these secrets:
  - anyone's active habit, until the game is over
  - your own twitches, and the deals to come
  - a rival's face-down cards, notes, sealed or wrong guesses, or what their stare bet on, though everyone learns whether a stare or a guess was right once it's settled
  - a regular's *whim*, which is the chance that has them feint or hold back in a hand
  - the cards, ears and moves of a hand that you missed, though you may learn who was dealt in, what everyone's chips came to, and whether a habit that you'd seen in play was replaced
- Nor do those secrets affect the server's answers about your tables, or whether and how it refuses a move. Whether it refuses to seat you or a regular, or to let you leave, doesn't depend on the game at all. The host's other actions, such as removing someone, aren't covered, apart from ending the game.
- While you're waiting or have left, those answers tell you no more than who has come and gone, which hand it is of how many, and whether that hand or the game is over. Once the game is over, anyone at the table who was dealt in sees it from their seat again.
- Someone who has no seat at a table, and was never dealt into its game, can't tell which hand it's at or whether that hand is over. Whatever they ask or try, they get the same answer however the game stands.
- A move, or someone's coming or going, lets no secret slip into what the hand's players see afterward. That isn't proved of the house's turns, of a move that finishes a hand, deals or ends the game, or of the habit that the move itself names.
- A regular stares, guesses and chooses from just what a person in their seat would see. All else that they use is their own whim in this hand, and only for the stare.

The requests and moves that these cover are listed by hand, in src/privacy.stet, src/strangers.stet and src/game/move_secrets.stet, so a new one isn't covered until it's added.

None of this stops a player from drawing conclusions from a rival's move. A regular's stare is a good clue to a twitch, and someone who sees a regular stare at a third player's still ear can tell that it's a feint.

**Proved about play**

These are about the game itself. That the server hands it each request, and as it was sent, is only tested.
- Each ear twitches just when its habit fits the cards. That each habit's condition matches its words is only tested.
- A finished hand's whole pot goes to those who stayed in with the highest total, and a tie splits it evenly. Stares and guesses pay what NOTES.md says. The size of the ante and the cost of staying in are only tested.
- No chip is made or lost. Each player starts with 50, and gains or loses nothing in a hand that they weren't dealt into. That what a hand pays each player is added to that player's chips is only tested.
- You can choose on your turn, stare once at a rival whose cards are face down, and guess, and each is recorded as you made it. The exception is that the last one in can't fold.
- The game moves on once the last player is ready. After a minute's wait, any other player who isn't sitting out can hurry it, unless the turn is the house's to take.
- Someone who leaves is no longer playing or waiting. If they sit down again, they get their own seat back, with its habit and notes, and aren't sitting out. That the next hand is dealt when the only player it was waiting for leaves is only tested.
- A newcomer waits for the next deal, provided that the game's shuffle drew enough habits for them to have one. That a new game's always does is only tested.
- A regular who holds back doesn't stare. One who feints does, and never at themselves.
- A name that's free is left as it is, and any other gets the lowest number from 2 up that frees it. That each person's name starts from their account's, or from the one that they had in this game, and is numbered that way, is only tested.

**Proved for every request and background job,** including any that's added later, and also checked on every save
- Only the host starts a game. It begins at its first deal, with those at the table, and isn't replaced until it's over.
- A seat in a game stays its player's. A new seat is added only at a deal, at the end of the order, for someone who was waiting and has never had one, so nobody brings 50 chips twice. Each hand is dealt to just those who haven't left, and to at least two.
- People come to a game and go for themselves, except that the host seats the regulars and can remove anyone.
- A game ends only between hands, and before its last hand only if the host ends it or fewer than two would be dealt in. Once it's over it never changes, and it can't be cleared away sooner.
- When a game reaches its full length, the places go to just those who were dealt into its final hand, whoever comes or goes after that deal. If it ends sooner, they go to those who still have a seat. That the page ranks those players by their chips is only tested.
- Hands are dealt one at a time, as they were shuffled. Dealt cards, twitches, whims, choices and stares never change.
- A guess stays sealed until the next deal or the end, and is then judged truly. A deal replaces a habit just when its owner has named it, with a different one that the shuffle picked. Nothing else changes a habit.
- Nobody changes another player's choice, stare, guess, readiness or notes. The exceptions are that the house takes a regular's turn, that a deal clears readiness and the notes on a replaced habit, that someone who is removed is no longer ready, and that someone who sits out or has left is folded, or takes the pot as the last one in.
- A choice is made only on its player's turn, and a stare only while the cards are face down. Turns go round the table from the opener, and each deal passes the opening to the next who is dealt in.
- Only those who are in a hand, and haven't left, can play it. The house takes only the turn of a regular, or of someone who sits out or has left, and never deals. Anyone else can only come or go, though a host can also end the game, or bring on a deal by removing a player.
- Someone is made to sit out only when their turn has lasted a minute. Unless the host ends it, a game moves on only when every other person in the hand is ready, sitting out or gone, or has had a minute.
- A guest changes nothing about a table but their own seat, so only the host changes its invitation. Nobody seats another person, or opens a table in their name.
- A table's host is a person who is seated there. Only the host hands it on, and that changes nothing else about the table.
- Whoever sits down has a name that nobody else has at the table or in its game under way, and that isn't "you". They keep it for as long as they keep the seat. Which names count as the same is only tested. Seats that were taken before this rule may still share a name.

**Only checked on every save,** so that a change that broke one would be refused
- Nobody has two seats at a table.
- Those who are in a game, or waiting to join it, are those at its table.
- Only the host clears away a finished game.
- Only staff set someone else's name.

**Only tested**
- That finishing a hand, dealing and ending a game reveal no more than they should. Whole generated games try that for habits and whims, in any seat and with people coming and going, with the regulars' reactions held the same. Scenes on the server try it for bets, guesses and notes, and check that a move doesn't show rivals which habit it named.
- How the regulars play, including whom a feint is at and what it bets on. Also the odds of each whim, and that it doesn't follow from anything else in the shuffle. In 200 games against two regulars, about 80% of the hands that drew a stare were twitches.
- That strangers are kept out of the table itself, that a seat takes an invitation, that an old invitation stops working, that nobody is handed a 21st table, and the rest of who may do what.
- That each game gets a fair shuffle of its own, the house's timer, the stares, guesses, chips and counts of hands that a view reports, who is shown as waiting, the notebook's sorting, its count of stares and that this agrees with "Hand by hand", whose hare is whose, the order of the results, and everything on the page.
- That the table says who has stayed in, whoever sits out or leaves, and that what you're told before you leave or end a game comes true. Generated scenes try both.
- That every screen fits, with the rivals' cards in line and apart, at twelve widths from 320 pixels up.
- That games which earlier releases saved still open and play to their end, or keep their results.
- Screens that are behind, races, lost replies, restarts, the limit on an account's calls, and that no request gets a 500.

The rule about places starts at the final deal. Before it, a host can still remove a leader, who then gets no place, and a leader can stay away, pay no antes and come back in time to win. After it, someone who goes before their turn is still folded, which can cost them that pot.

A player who missed hands can still draw conclusions about them from everyone's chips. Nothing stops friends from telling each other what they see, or one person from taking two seats with two accounts. Different letters that merely look alike count as different, so "Sam" with a Cyrillic "а", or with an invisible character in it, gets no number beside a plain "Sam". Whoever can read the server's data folder can read the habits, the whims and the cards.

## Where things are
- src/game/ is the game, as plain functions. Start with game.stet, then seating.stet for coming and going, and seeing.stet for what a player is shown. secrets.stet and hand_secrets.stet say what they may know, and fair_play.stet how a game may change.
- src/state.stet has the saved data and its rules, and src/access.stet says who may see and do what. tables, seats, games and playing.stet are what the page calls, and privacy.stet and strangers.stet prove that those keep a game's secrets.
- share/ has the habits, the stakes and the types that both sides use.
- site/ is the page, which starts in site/src/app.stet.
- Accounts are the starter's. Anyone can join, with a code that's mailed to them. Staff invite and disable people, and admins give roles and can demote or disable each other. Neither can see into a table.

The page uses Stet's look, dialogs, menus, tabs, toasts, avatar, icons and data table. A habit is picked from plain buttons and not a select or a combobox, since all twelve have to stay in view beside the evidence. The standings are portraits and not a table. There are no keyboard shortcuts, since a stray key would fold a hand, and no resizable panes, since neither the table nor the notebook has a use for more room.

## Putting it online
Stet's pages are experimental, and `stet doc KNOWN.pages` lists their known bugs.

For a hosting service, run `stet release --verify --target x86_64-linux-gnu` and then `stet deploy docker`, which adds a Dockerfile and out/backup. Ship everything in out/, and give it these settings. `stet doc DEPLOY BACKUPS` has the rest. Take a backup before an upgrade, since a release from before the final hand settled the places won't open a game that this one has saved.
- HOST=0.0.0.0 serves other machines, and PORT is 8080 by default. HOSTS lists the names that people call it by, separated by commas, such as notes.example.com or a router's nas.lan or nas.fritz.box. The server refuses any other, apart from an address or a local name such as localhost.
- STET_BEHIND_PROXY=https says that a proxy in front of it handles TLS. With no proxy, as on a local network, set it to `none`. Passwords and cookies then travel unencrypted.
- DATA is the folder that it saves in, which has to be on a disk that lasts. After the first start, set DATA_THERE=1, so that it won't start empty if that disk is missing. Back it up with `out/backup --from FOLDER --to NEW_FOLDER`, and never with cp.
- ADMIN_EMAIL and ADMIN_PASSWORD add an admin. Use an address that's yours, since its mail can reset the password. If no admin can sign in, a new address adds another.
- SMTP is the mail relay's HOST:PORT, and SMTP_LOGIN is user:password@HOST if it needs a login. MAIL_FROM is the sender's address, and SITE_URL is where a mail's links lead. A built server starts without these, but nobody can join until it has them. To try one on your own machine, SMTP=log prints the mail.
