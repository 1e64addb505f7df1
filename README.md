# The Twitching Ear

A card bluffing game for two to six friends. Each hand you get two cards and stay in or fold, and the highest total takes the pot. Everyone also has a hidden habit, such as twitching on a pair, and you can see every ear but your own. Learn a rival's habit and you can *stare* at them, which is a side bet on their cards. Notice which of your hands draw stares, and you can name your own habit, win chips and get a new one.

A host opens a table and shares its link. The house's regulars, who are played by the server, can fill empty seats. The page has the rules under "How to play", and NOTES.md has the details.

    stet run --watch    # serves it at http://127.0.0.1:8081, and prints the codes that it would mail
    stet test           # checks the code and runs its tests
    stet prove          # proves its claims

It needs Node 22.15 or later, and no settings. Create an account, and press "Play a practice game".

## How sure are the rules?
**Proved**
- The view of a game that's made for a player is from their own seat. It never has their own twitches, has every rival's ear in the current hand, and has no rival's cards until the hand is over.
- Until the game ends, that view takes nothing from the active habits, apart from the twitches that they caused.
- A deal makes each ear twitch just when its habit fits the cards. That each habit's condition matches its words is only tested.
- A deal replaces a habit just when its owner has named it, with a different one, and leaves the last hand's twitches as they were.
- A finished hand's whole pot goes to those who stayed in with the highest total, and the hand makes or loses no chips. That ties are split evenly, and what stares and guesses pay, are only tested.
- No request lets a guest change anything about a table but their own seat.

**Checked on every save,** so that a change that broke one would be refused
- Ears match their habits, and the chips add up.
- A habit changes only at a deal, once it's been named. Dealt cards, choices and stares never change.
- Nobody chooses, stares or guesses for another person, except to fold one who is away.
- Only the host starts a game, and nobody has two seats.

**Only tested**
- That bets, guesses and notes stay private, and that a player's refusals don't depend on their habit.
- That strangers are kept out, and the rest of who may do what.
- The shuffle, the turn order, the timers, the regulars and everything on the page.
- Screens that are behind, races, lost replies and restarts.

Nothing stops friends from telling each other what they see, or one person from taking two seats with two accounts. Whoever can read the server's data folder can read the habits and the cards.

## Where things are
- src/game/ is the game, as plain functions. Start with game.stet, and seeing.stet for what a player may see.
- src/state.stet has the saved data and its rules, and src/access.stet says who may see and do what. tables, seats, games and playing.stet are what the page calls.
- share/ has the habits, the stakes and the types that both sides use.
- site/ is the page, which starts in site/src/app.stet.
- Accounts are the starter's. Anyone can join, with a code that's mailed to them. Staff invite and disable people, and admins give roles and can demote or disable each other. Neither can see into a table.

The page uses Stet's look, dialogs, menus, tabs, toasts, avatar, icons and data table. A habit is picked from plain buttons and not a select or a combobox, since all twelve have to stay in view beside the evidence. The standings are portraits and not a table. There are no keyboard shortcuts, since a stray key would fold a hand, and no resizable panes, since neither the table nor the notebook has a use for more room.

## Putting it online
Stet's pages are experimental, and `stet doc KNOWN.pages` lists their known bugs.

For a hosting service, run `stet release --verify --target x86_64-linux-gnu` and then `stet deploy docker`, which adds a Dockerfile and out/backup. Ship everything in out/, and give it these settings. `stet doc DEPLOY BACKUPS` has the rest.
- HOST=0.0.0.0 serves other machines, and PORT is 8080 by default. HOSTS lists the names that people call it by, separated by commas, such as notes.example.com or a router's nas.lan or nas.fritz.box. The server refuses any other, apart from an address or a local name such as localhost.
- STET_BEHIND_PROXY=https says that a proxy in front of it handles TLS. With no proxy, as on a local network, set it to `none`. Passwords and cookies then travel unencrypted.
- DATA is the folder that it saves in, which has to be on a disk that lasts. After the first start, set DATA_THERE=1, so that it won't start empty if that disk is missing. Back it up with `out/backup --from FOLDER --to NEW_FOLDER`, and never with cp.
- ADMIN_EMAIL and ADMIN_PASSWORD add an admin. Use an address that's yours, since its mail can reset the password. If no admin can sign in, a new address adds another.
- SMTP is the mail relay's HOST:PORT, and SMTP_LOGIN is user:password@HOST if it needs a login. MAIL_FROM is the sender's address, and SITE_URL is where a mail's links lead. A built server starts without these, but nobody can join until it has them. To try one on your own machine, SMTP=log prints the mail.
