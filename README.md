# The Twitching Ear

A card bluffing game for two to six friends. Each hand you get two cards and stay in or fold, and the highest total takes the pot. Everyone also has a hidden habit, such as twitching on a pair, and you can see every ear but your own. Learn a rival's habit and you can *stare* at them, which is a side bet on their cards. Notice which of your hands draw stares, and you can name your own habit, win chips and get a new one.

A host opens a table and shares its link. The house's regulars, who are played by the server, can fill empty seats. They sometimes feint or hold back, so their stares are clues and not certainties. The page has the rules under "How to play", and NOTES.md has the details.

    stet run --watch    # serves it at http://127.0.0.1:8081, and prints the codes that it would mail
    stet test           # checks the code and runs its tests
    stet prove          # proves its claims

It needs Node 22.15 or later, and no settings. Two tests of the layout need Chromium. Create an account, and press "Play a practice game".

## How sure are the rules?
**Proved about secrets**
- A player's view of a game is from their own seat, and never has their own twitches. In the current hand and every past one, it has each rival's ear and each choice as they were, and a rival's cards just when that hand is over.
- Nothing else in it depends on a secret. Two games look the same to a player if they differ only in the active habits, the deals to come, any regular's *whim* (the chance that has them feint or hold back) in any hand, that player's twitches, or their rivals' face-down cards, bets, sealed or wrong guesses, and notes. Whether a bet or a guess was right is public once it's settled, and the last habits are once the game is over.
- The same goes for the reply to each of the four queries that read a game, and for whether and how each of the eight moves is refused. For someone who wasn't dealt in, those depend only on who is playing and whether the game is over. src/privacy.stet lists them by hand, so a new one isn't covered until it's added.
- When a player makes the same move in two such games, they still look the same afterward. That leaves out a move that finishes a hand, deals or ends the game, and the house's turns. src/game/move_secrets.stet lists the moves by hand too.
- When the house takes a regular's turn, their stare, guess and choice are worked out from the view that a person in that seat would get. All else that they use is their own whim in this hand, and only for the stare.

None of this stops a player from drawing conclusions from a rival's move. A regular's stare is a good clue to a twitch, and someone who sees a regular stare at a third player's still ear can tell that it's a feint.

**Proved about play**
- Each ear twitches just when its habit fits the cards. That each habit's condition matches its words is only tested.
- A finished hand's whole pot goes to those who stayed in with the highest total, and a tie splits it evenly. Stares and guesses pay what NOTES.md says. No chip is made or lost. The size of the ante and the cost of staying in are only tested.
- A game accepts a choice on its player's turn, a first stare at a rival's face-down cards, and a guess, and records each as it was made. The exception is that the last one in can't fold. It moves on once the last player is ready. After a minute's wait, any other player who isn't sitting out can hurry it, unless the turn is the house's to take. That a request gets as far as the game is only tested.
- A regular who holds back doesn't stare. One who feints does, and never at themselves.
- A name that's free is left as it is, and any other gets the lowest number from 2 up that frees it. That each person who sits down is named that way, from their account's name, is only tested.

**Proved for every route and job,** including any that's added later, and also checked on every save
- Only the host starts a game, from its first deal and with those at the table. Until it's over, the table keeps it, and its players keep their seats.
- A game ends only between hands, and before its last hand only if the host ends it. Once it's over it never changes, and it can't be cleared away sooner.
- Hands are dealt one at a time, as they were shuffled. Dealt cards, twitches, whims, choices and stares never change.
- A guess stays sealed until the next deal or the end, and is then judged truly. A deal replaces a habit just when its owner has named it, with a different one that the shuffle picked, and nothing else does.
- Nobody changes another player's choice, stare, guess, readiness or notes. The exceptions are that the house takes a regular's turn, that a deal clears readiness and the notes on a replaced habit, and that someone who sits out is folded, or takes the pot as the last one in.
- A choice is made only on its player's turn, and a stare only while the cards are face down. Turns go round the table from the opener, who moves on by one seat at each deal.
- Only a game's players change it, and the house on a turn that's its to take. So the house never deals.
- Someone is made to sit out only when their turn has lasted a minute. Unless the host ends it, a game moves on only when every other person is ready or sitting out, or has had a minute.
- A guest changes nothing about a table but their own seat, so only the host changes its invitation. Nobody seats another person, or opens a table in their name.
- Whoever sits down has a name that differs from every other at the table, and from "you", and keeps it for as long as the seat. Which names count as the same is only tested. Seats that were taken before this rule may still share a name.

The proofs are about the server, and not what the page draws. They leave out a call that panics and how long a reply takes, and they trust Stet's store and sign-in.

**Only checked on every save,** so that a change that broke one would be refused
- Nobody has two seats at a table.
- Only the host clears away a finished game.
- Only staff set someone else's name.

**Only tested**
- That finishing a hand, dealing and ending a game reveal no more than they should. Whole generated games try that for habits and whims, in any seat, with the regulars' reactions held the same. Scenes on the server try it for bets, guesses and notes, and check that a move doesn't show rivals which habit it named.
- How the regulars play, including whom a feint is at and what it bets on. Also the odds of each whim, and that it doesn't follow from anything else in the shuffle. In 200 games against two regulars, about 80% of the hands that drew a stare were twitches.
- That strangers are kept out, that a seat takes an invitation, that an old invitation stops working, and the rest of who may do what.
- That each game gets a fair shuffle of its own, the house's timer, the stares, guesses and chips that a view reports, the notebook's sorting, and everything on the page.
- Screens that are behind, races, lost replies, restarts, the limit on an account's calls, and that no request gets a 500.

Nothing stops friends from telling each other what they see, or one person from taking two seats with two accounts. Different letters that merely look alike count as different, so "Sam" with a Cyrillic "а", or with an invisible character in it, gets no number beside a plain "Sam". Whoever can read the server's data folder can read the habits, the whims and the cards.

## Where things are
- src/game/ is the game, as plain functions. Start with game.stet, and seeing.stet for what a player is shown. secrets.stet and hand_secrets.stet say what they may know, and fair_play.stet how a game may change.
- src/state.stet has the saved data and its rules, and src/access.stet says who may see and do what. tables, seats, games and playing.stet are what the page calls, and privacy.stet proves that those keep a game's secrets.
- share/ has the habits, the stakes and the types that both sides use.
- site/ is the page, which starts in site/src/app.stet.
- Accounts are the starter's. Anyone can join, with a code that's mailed to them. Staff invite and disable people, and admins give roles and can demote or disable each other. Neither can see into a table.

The page uses Stet's look, dialogs, menus, tabs, toasts, avatar, icons and data table. A habit is picked from plain buttons and not a select or a combobox, since all twelve have to stay in view beside the evidence. The standings are portraits and not a table. There are no keyboard shortcuts, since a stray key would fold a hand, and no resizable panes, since neither the table nor the notebook has a use for more room.

## Putting it online
Stet's pages are experimental, and `stet doc KNOWN.pages` lists their known bugs.

For a hosting service, run `stet release --verify --target x86_64-linux-gnu` and then `stet deploy docker`, which adds a Dockerfile and out/backup. Ship everything in out/, and give it these settings. `stet doc DEPLOY BACKUPS` has the rest. Take a backup before an upgrade, since a release from before the regulars' whims won't open a game that has them.
- HOST=0.0.0.0 serves other machines, and PORT is 8080 by default. HOSTS lists the names that people call it by, separated by commas, such as notes.example.com or a router's nas.lan or nas.fritz.box. The server refuses any other, apart from an address or a local name such as localhost.
- STET_BEHIND_PROXY=https says that a proxy in front of it handles TLS. With no proxy, as on a local network, set it to `none`. Passwords and cookies then travel unencrypted.
- DATA is the folder that it saves in, which has to be on a disk that lasts. After the first start, set DATA_THERE=1, so that it won't start empty if that disk is missing. Back it up with `out/backup --from FOLDER --to NEW_FOLDER`, and never with cp.
- ADMIN_EMAIL and ADMIN_PASSWORD add an admin. Use an address that's yours, since its mail can reset the password. If no admin can sign in, a new address adds another.
- SMTP is the mail relay's HOST:PORT, and SMTP_LOGIN is user:password@HOST if it needs a login. MAIL_FROM is the sender's address, and SITE_URL is where a mail's links lead. A built server starts without these, but nobody can join until it has them. To try one on your own machine, SMTP=log prints the mail.
