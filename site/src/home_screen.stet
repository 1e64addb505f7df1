// The first screen has a person's tables, and the ways to get another.
import router
import ../../src/games
import ../../src/seats
import ../../src/tables { ListedTable }
import ./hare { Hare }
import ./layout { Field, Shell }

view HomeScreen() at "/" in Shell {
  live my_tables = await Server.tables.mine()

  <main class="flow">
    <header>
      <h1>"Your tables"</h1>
      if not @my_tables.is_empty() {
        <button on.click={await start_practice()}>"Play a practice game"</button>
      }
    </header>
    if @my_tables.is_empty() {
      <PracticeOffer/>
    } else {
      <ul class="table-list">
        for table in @my_tables { <TableCard table={table}/> }
      </ul>
    }
    <div class="columns"><HostForm/> <JoinForm/></div>
  </main>
}

view PracticeOffer() {
  <div class="felt dark stack centered">
    <div class="row">
      <Hare seat={1}/> <Hare seat={0} ears={:hidden}/> <Hare seat={2} ears={:twitching}/>
    </div>
    <p>
      "You aren't at a table yet. Bramble and Clover, the house's regulars, will show you how it goes."
    </p>
    <button class="primary" on.click={await start_practice()}>"Play a practice game"</button>
  </div>
}

fn start_practice() {
  id = await Server.tables.open("Practice table")
  for _ in 0..2 { await Server.seats.add_regular(id) }
  await Server.games.start(id, :usual)
  router.push("/tables/{id}")
}

view TableCard(table: ListedTable) {
  <li>
    <a class="felt dark" href="/tables/{table.id}" aria-label={table.name}>
      <div class="hares">
        for seat in 0..table.players.size { <Hare seat={seat}/> }
      </div>
      <h2>{table.name}</h2>
      <p>{table.players.join(", ")}</p>
      <span class="table-status" class.my-turn={table.status is :my_turn}>
        match table.status {
          :between_games => "Waiting for a deal"
          :waiting(:next_hand) => "You're in the next hand"
          :waiting(:next_game) => "You're in the next game"
          :playing(hand, length) => "Hand {hand} of {length}"
          :my_turn => "Your turn"
        }
      </span>
    </a>
  </li>
}

view HostForm() {
  <form
    class="card"
    on.submit={
      id = await Server.tables.open(form)
      router.push("/tables/{id}")
    }
  >
    <h2>"Host a table"</h2>
    <Field label="Table name" name="name" placeholder="Friday night" required autocomplete="off"/>
    <button class="primary">"Open the table"</button>
  </form>
}

view JoinForm() {
  <form
    class="card"
    on.submit={
      id = await Server.seats.join(form)
      router.push("/tables/{id}")
    }
  >
    <h2>"Join a friend"</h2>
    <Field label="Their code" name="code" placeholder="ABCDE-FGHJK" required autocomplete="off"/>
    <button>"Take a seat"</button>
  </form>
}
