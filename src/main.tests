// Scenes run the real main on a simulated network, disk and clock.
import random
import sim
import tasks
import server/scenarios { Reply }
import ./account { joined }  // so that stet eval has it
import ./games
import ./scenes { code_of, table_for }
import ./seats
import ./tables

// Starts the server and runs a scene.
pub fn play(scene: fn()) {
  settings: [Str] = [
    "ADMIN_EMAIL=admin@example.com",
    "ADMIN_PASSWORD=a-password",
    "SMTP={scenarios.mail_relay_address("smtp")}",
    "MAIL_FROM=app@example.com",
    "SITE_URL=https://app.example",
  ]

  scenarios.run(main, settings: settings, scene)
}

// Makes `count` calls together, and returns their replies. The seed staggers them a little, and a
// test that takes one is also run with its tasks in a new order for each.
pub fn race(seed: sim.Seed, count: Size, call: concurrent fn(Int) -> Reply) -> List<Reply> {
  var rng = random.new(seed)
  delays = List.filled_by(count, _ => 1ms * rng.below(3))
  simulate(only: [], () => tasks.map_index(count, i => {
    sim.sleep(delays[i])
    call(i)
  }))
}

type Flood = guessed_codes | refused_moves | saves

test "one account can't flood the server, or hold up anyone else by trying" with scenarios {
  play(() => {
    (mal, ann) = (joined("mal"), joined("ann"))
    code = code_of(mal, table_for([copy mal]))
    flood = each(Flood.guessed_codes, :refused_moves, :saves)
    started = Clock.monotonic()
    let_in = List
      .filled_by(1000, _ => match flood {
        :guessed_codes => mal.post_call(Server.seats.invitation("AAAAA-AAAAA"))
        :refused_moves => mal.post_call(Server.games.start("no-such-table", :long))
        :saves => mal.post_call(Server.seats.join(code))
      })
      .count(reply => reply.status() != 429)

    expect let_in <= 250 + (Clock.monotonic() - started).ms() / 20
    _ = ann.send(Server.tables.open("Fridays"))
  })
}
