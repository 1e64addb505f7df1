# The Twitching Ear

A card bluffing game for two to six friends. Each hand you get two cards and stay in or fold, and the highest total takes the pot. Everyone also has a hidden habit, such as twitching on a pair, and you can see every ear but your own. Learn a rival's habit and you can *stare* at them, which is a side bet on their cards. Notice which of your hands draw stares, and you can name your own habit, win chips and get a new one. Your notebook keeps the evidence, and counts how often each rival stares at a twitching ear and at a still one.

A host opens a table and shares its link. The house's regulars, who are played by the server, can fill empty seats. They sometimes feint or hold back, so their stares are clues and not certainties. Friends can arrive, leave and come back during a game, and the host can hand the table on. The page has the rules under "How to play", and NOTES.md has the details.

    stet run --watch    # serves it at http://127.0.0.1:8081, and prints the codes that it would mail
    stet test           # checks the code and runs its tests
    stet prove          # proves its claims

It needs Node 22.15 or later, and no settings. Three tests of the layout need Chromium. Create an account, and press "Play a practice game".

## How sure are the rules?
**Proved about secrets**
- A player's view of a game is from their own seat, and never has their own twitches. It has just the hands that they were dealt into, in order. In each it has every rival's ear and each choice as they were, and a rival's cards just when that hand is over.
- Nothing else in it depends on a secret. Two games look the same to a player if they differ only in the active habits, the deals to come, any regular's *whim* (the chance that has them feint or hold back) in any hand, that player's twitches, their rivals' face-down cards, bets, sealed or wrong guesses, and notes, or the cards, ears and moves of a hand that they weren't dealt into. Of the hands that they missed, they may know who was dealt in, what everyone's chips came to, and whether a habit that they'd seen in play was replaced. Whether a bet or a guess was right is public once it's settled, and the last habits are once the game is over.
- The same goes for the reply to each of the four queries that read a game, and for whether and how each of the eight moves is refused. For someone who is waiting or has left, those depend only on who has come and gone, which hand it is of how many, and whether that hand or the game is over. Whether sitting down, seating a regular or leaving is refused doesn't depend on the game at all. src/privacy.stet lists them by hand, so a new one isn't covered until it's added, and nor is a removal or handing the table on.
- Someone who has no seat at a table, and was never dealt into its game, can't tell which hand that's at or whether the hand is over. They get the same answer whatever the game holds, from those four queries and the invitation, from the eight moves with any hand's number, and from trying to start a game, change the invitation, remove someone, hand the table on or close it. src/strangers.stet lists those by hand too.
- When a player makes the same move in two such games, or someone comes or goes, they still look the same afterward to those who were dealt into that hand. That leaves out a move that finishes a hand, deals or ends the game, and the house's turns. src/game/move_secrets.stet lists the moves by hand too.
- When the house takes a regular's turn, their stare, guess and choice are worked out from the view that a person in that seat would get. All else that they use is their own whim in this hand, and only for the stare.

None of this stops a player from drawing conclusions from a rival's move. A regular's stare is a good clue to a twitch, and someone who sees a regular stare at a third player's still ear can tell that it's a feint.

**Proved about play**
- Each ear twitches just when its habit fits the cards. That each habit's condition matches its words is only tested.
- A finished hand's whole pot goes to those who stayed in with the highest total, and a tie splits it evenly. Stares and guesses pay what NOTES.md says. No chip is made or lost. A player's chips are their 50 and what they've gained in each hand, which is nothing in a hand that they weren't dealt into. The size of the ante and the cost of staying in are only tested.
- A game accepts a choice on its player's turn, a first stare at a rival's face-down cards, and a guess, and records each as it was made. The exception is that the last one in can't fold. It moves on once the last player is ready. After a minute's wait, any other player who isn't sitting out can hurry it, unless the turn is the house's to take. That a request gets as far as the game is only tested.
- Someone who sits down again gets their own seat back, with its habit and notes, and isn't sitting out. Anyone else waits for the next deal, if the game has a habit to spare. Someone who leaves is no longer playing or waiting. That every new game has enough habits, and that a leaver's going deals a hand that was waiting only for them, are only tested.
- A regular who holds back doesn't stare. One who feints does, and never at themselves.
- A name that's free is left as it is, and any other gets the lowest number from 2 up that frees it. That each person who sits down is named that way, from their account's name or the one that they had in this game, is only tested.

**Proved for every route and job,** including any that's added later, and also checked on every save
- Only the host starts a game, from its first deal and with those at the table. Until it's over, the table keeps it.
- A seat in a game stays its player's. A new one is added only at a deal, at the end of the order, for someone who was waiting and has none, so nobody brings 50 chips twice. Each hand is dealt to just those who haven't left, and to at least two.
- People come to a game and go for themselves, except that the host seats the regulars and can remove anyone.
- A game ends only between hands, and before its last hand only if the host ends it or fewer than two would be dealt in. Once it's over it never changes, and it can't be cleared away sooner.
- Hands are dealt one at a time, as they were shuffled. Dealt cards, twitches, whims, choices and stares never change.
- A guess stays sealed until the next deal or the end, and is then judged truly. A deal replaces a habit just when its owner has named it, with a different one that the shuffle picked, and nothing else does.
- Nobody changes another player's choice, stare, guess, readiness or notes. The exceptions are that the house takes a regular's turn, that a deal clears readiness and the notes on a replaced habit, that someone who is removed is no longer ready, and that someone who sits out or has left is folded, or takes the pot as the last one in.
- A choice is made only on its player's turn, and a stare only while the cards are face down. Turns go round the table from the opener, and each deal passes the opening to the next who is dealt in.
- Only those who are in the hand, and haven't left, play it, and the house on a turn that's its to take. So the house never deals. Anyone else only comes or goes, or as the host ends the game or brings on a deal by removing a player.
- Someone is made to sit out only when their turn has lasted a minute. Unless the host ends it, a game moves on only when every other person in the hand is ready, sitting out or gone, or has had a minute.
- A guest changes nothing about a table but their own seat, so only the host changes its invitation. Nobody seats another person, or opens a table in their name.
- A table's host is a person who is seated there. Only the host hands it on, and that changes nothing else about the table.
- Whoever sits down has a name that differs from every other at the table, from that of anyone else who has been dealt into a game under way, and from "you", and keeps it for as long as the seat. Which names count as the same is only tested. Seats that were taken before this rule may still share a name.

The proofs are about the server, and not what the page draws. They leave out a call that panics and how long a reply takes, and they trust Stet's store and sign-in.

**Only checked on every save,** so that a change that broke one would be refused
- Nobody has two seats at a table.
- Those who are in a game, or waiting to join it, are those at its table.
- Only the host clears away a finished game.
- Only staff set someone else's name.

**Only tested**
- That finishing a hand, dealing and ending a game reveal no more than they should. Whole generated games try that for habits and whims, in any seat and with people coming and going, with the regulars' reactions held the same. Scenes on the server try it for bets, guesses and notes, and check that a move doesn't show rivals which habit it named.
- How the regulars play, including whom a feint is at and what it bets on. Also the odds of each whim, and that it doesn't follow from anything else in the shuffle. In 200 games against two regulars, about 80% of the hands that drew a stare were twitches.
- That strangers are kept out of the table itself, that a seat takes an invitation, that an old invitation stops working, that nobody is handed a 21st table, and the rest of who may do what.
- That each game gets a fair shuffle of its own, the house's timer, the stares, guesses, chips and counts of hands that a view reports, who is shown as waiting, the notebook's sorting, its count of stares and that this agrees with "Hand by hand", whose hare is whose, the places in the results, and everything on the page.
- That games which earlier releases saved still open and play to their end.
- Screens that are behind, races, lost replies, restarts, the limit on an account's calls, and that no request gets a 500.

A player who missed hands can still draw conclusions about them from everyone's chips. Nothing stops friends from telling each other what they see, or one person from taking two seats with two accounts. Different letters that merely look alike count as different, so "Sam" with a Cyrillic "а", or with an invisible character in it, gets no number beside a plain "Sam". Whoever can read the server's data folder can read the habits, the whims and the cards.

## Where things are
- src/game/ is the game, as plain functions. Start with game.stet, then seating.stet for coming and going, and seeing.stet for what a player is shown. secrets.stet and hand_secrets.stet say what they may know, and fair_play.stet how a game may change.
- src/state.stet has the saved data and its rules, and src/access.stet says who may see and do what. tables, seats, games and playing.stet are what the page calls, and privacy.stet and strangers.stet prove that those keep a game's secrets.
- share/ has the habits, the stakes and the types that both sides use.
- site/ is the page, which starts in site/src/app.stet.
- Accounts are the starter's. Anyone can join, with a code that's mailed to them. Staff invite and disable people, and admins give roles and can demote or disable each other. Neither can see into a table.

The page uses Stet's look, dialogs, menus, tabs, toasts, avatar, icons and data table. A habit is picked from plain buttons and not a select or a combobox, since all twelve have to stay in view beside the evidence. The standings are portraits and not a table. There are no keyboard shortcuts, since a stray key would fold a hand, and no resizable panes, since neither the table nor the notebook has a use for more room.

## Putting it online
Stet's pages are experimental, and `stet doc KNOWN.pages` lists their known bugs.

For a hosting service, run `stet release --verify --target x86_64-linux-gnu` and then `stet deploy docker`, which adds a Dockerfile and out/backup. Ship everything in out/, and give it these settings. `stet doc DEPLOY BACKUPS` has the rest. Take a backup before an upgrade, since a release from before people could come and go won't open a game that this one has saved.
- HOST=0.0.0.0 serves other machines, and PORT is 8080 by default. HOSTS lists the names that people call it by, separated by commas, such as notes.example.com or a router's nas.lan or nas.fritz.box. The server refuses any other, apart from an address or a local name such as localhost.
- STET_BEHIND_PROXY=https says that a proxy in front of it handles TLS. With no proxy, as on a local network, set it to `none`. Passwords and cookies then travel unencrypted.
- DATA is the folder that it saves in, which has to be on a disk that lasts. After the first start, set DATA_THERE=1, so that it won't start empty if that disk is missing. Back it up with `out/backup --from FOLDER --to NEW_FOLDER`, and never with cp.
- ADMIN_EMAIL and ADMIN_PASSWORD add an admin. Use an address that's yours, since its mail can reset the password. If no admin can sign in, a new address adds another.
- SMTP is the mail relay's HOST:PORT, and SMTP_LOGIN is user:password@HOST if it needs a login. MAIL_FROM is the sender's address, and SITE_URL is where a mail's links lead. A built server starts without these, but nobody can join until it has them. To try one on your own machine, SMTP=log prints the mail.
