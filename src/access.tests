import server/access_test { Customer }
import server/request_search
import server/scenarios { TestClient, anonymous, checkpoint, wait }
import server/two_worlds
import ../share/habits { Habit }
import ../share/moves { Mark, Stare }
import ./account { joined, mailed_code, signed_in }
import ./games
import ./main { play }
import ./people { invited }
import ./playing
import ./reset
import ./scenes { Party, code_of, id_in_seat, party_of, table_for }
import ./seats
import ./tables

// This fails if a user can see or change what's another's, or use what's only for staff. It finds
// each export by itself.
test "each route keeps users apart" with scenarios {
  set_time_limit(5m)
  access_test.run(play, set_up_users, [
    :shared("/_calls/account/join"),
    :shared("/_calls/reset/*"),
    :shared_input("/_calls/seats/invitation", "code"),
    :shared_input("/_calls/seats/join", "code"),
  ])
}

// The proofs leave out a call that panics, so this looks for one, or for any other 500.
test "no request panics or breaks a rule" (seed: request_search.Seed) with scenarios {
  set_time_limit(5m)

  // The search tries these too, but each needs an unused invitation or link before it saves.
  never_saving: [Str] = ["POST /_calls/people/withdraw", "POST /_calls/reset/set_password"]
  request_search.run(play, seed, set_up_users, except: never_saving, requests: 200)
}

// The first test lets a `:shared` route send anything. This one plays a scene twice, changing only
// a secret, and fails if any route then sends an outsider something different.
test "only staff can tell what a member's email address is" with scenarios {
  set_time_limit(5m)
  two_worlds.run(play, worlds => {
    (admin, (bo, _)) = (signed_in("admin"), invited("bo"))
    _ = worlds.secretly_either(
      owner: admin,
      outsiders: [bo, anonymous()],
      () => admin.post_call(Server.people.invite("Ann", "ann@example.com", :member)),
      () => admin.post_call(Server.people.invite("Ann", "amy@example.com", :member)),
    )

    come_and_go(bo, admin)
  })
}

// Has an outsider leave the owner's table, remove the owner from one of their own and hand them
// another, since two_worlds can't work out how to do those.
fn come_and_go(outsider: TestClient, owner: TestClient) {
  outsider.send(Server.seats.leave(table_for([copy owner, copy outsider])))
  hosted = table_for([copy outsider, copy owner])
  outsider.send(Server.seats.remove(hosted, id_in_seat(outsider, hosted, 1)))
  handed = table_for([copy outsider, copy owner])
  outsider.send(Server.tables.hand_over(handed, id_in_seat(outsider, handed, 1)))
}

type Secret = guess | bet | note

test "nobody else can tell what a player has guessed, bet on or crossed out" with scenarios {
  set_time_limit(5m)
  secret = each(Secret.guess, Secret.bet, Secret.note)
  two_worlds.run(play, worlds => {
    party = party_of(["Ann", "Bo"])
    (ann, bo, hand) = (party.people[0], party.people[1], party.hand())

    // The outcome of a stare or a guess is public, so both have to be wrong.
    wrong = Habit.all.filter(habit => match secret {
      :guess => habit.fits(party.cards_of(0)) != party.sight(1).hand.holdings[0].twitches
      :bet | :note => not habit.fits(party.cards_of(1))
    })

    _ = worlds.secretly_either(
      owner: ann,
      outsiders: [copy bo, signed_in("admin"), anonymous()],
      () => ann.post_call(secret_move(secret, hand, wrong[0])),
      () => ann.post_call(secret_move(secret, hand, wrong[1])),
    )

    bo.send(Server.playing.stare(hand, Stare { target: 0, bet: :odd }))
    bo.send(Server.playing.guess(hand, :odd))
    bo.send(Server.playing.cross_out(hand, Mark { subject: 0, habit: :odd }, true))
    for person in party.people { person.send(Server.playing.choose(hand, :stay)) }
    bo.send(Server.playing.get_ready(hand))
    _ = bo.post_call(Server.games.end_early(hand))

    // This deals the next hand, so the secret is also looked for once its own is in the past.
    wait(1m)
    bo.send(Server.playing.hurry(hand))
    come_and_go(bo, ann)
    _ = joined("cy")
    since = checkpoint()
    anonymous().send(Server.reset.send_link("cy@example.com"))
    anonymous().send(Server.reset.set_password(mailed_code("cy", since), "another-password"))
  })
}

fn secret_move(secret: Secret, hand: HandId, habit: Habit) -> calls.ExportCall<()> {
  match secret {
    :guess => Server.playing.guess(hand, habit)
    :bet => Server.playing.stare(hand, Stare { target: 1, bet: habit })
    :note => Server.playing.cross_out(hand, Mark { subject: 1, habit }, true)
  }
}

// List what a lower role may use after `except`, so that a route that's added later is refused too.
const only_for_admins = """
  /_calls/people/* except /_calls/people/list /_calls/people/invite /_calls/people/withdraw
  /_calls/people/set_disabled
  """

// This is called for each of two users, on one server. If the test can't make an export work, it
// prints a line to add here, and a release waits for that.
fn set_up_users(name: Str) -> Customer {
  (user, signed_out, admin) = (joined(name), joined("old-{name}"), signed_in("admin"))
  expect signed_out.post("/_calls/sign_out", "").status() == 204
  ((clerk, _), (leaver, leaver_id)) =
    (invited("clerk-{name}", :staff), invited("left-{name}", :staff))
  guest = joined("guest-{name}")
  table_id = table_for([copy user, copy guest, copy leaver])
  guest.send(Server.seats.leave(table_id))
  _ = guest.send(Server.seats.join(code_of(user, table_id)))
  user.send(Server.seats.remove(table_id, id_in_seat(user, table_id, 1)))
  user.send(Server.seats.change_invitation(table_id))
  user.send(Server.tables.hand_over(table_id, id_in_seat(user, table_id, 1)))
  guest.send(Server.tables.hand_over(table_id, id_in_seat(user, table_id, 0)))
  play_a_little(Party { table_id, people: [copy user, copy guest] })

  Customer {
    people: [user, guest],
    staff: [copy admin, copy clerk],  // They may see every user's data.
    staff_only: ["/_calls/people/*"],
    refused: [(signed_out, "/_calls/account/my_name"), (clerk, only_for_admins)],
    leavers: [(leaver, admin.new_call(Server.people.set_disabled(leaver_id, true)))],
  }
}

// Makes each kind of move, and leaves a second game under way.
fn play_a_little(party: Party) {
  host = party.people[0]
  host.send(Server.games.start(party.table_id, :short))
  host.send(Server.playing.guess(party.hand(), :pair))
  party.stare(0, at: 1, bet: :odd)
  host.send(Server.playing.cross_out(party.hand(), Mark { subject: 1, habit: :odd }, true))
  party.next_hand()
  wait(1m)
  host.send(Server.playing.hurry(party.hand()))
  party.people[1].send(Server.playing.set_away(party.hand(), false))
  party.leave(1)
  party.come_back(1)
  party.play_out()
  host.send(Server.games.end_early(party.hand()))
  host.send(Server.games.start(party.table_id, :short))
}
