// Where an invitation's link leads. A visitor is asked to sign in first, at the same address.
import router
import ../../src/seats
import ./hare { Hare }
import ./layout { Shell }

view JoinScreen(code: Text) at "/join/{code}" in Shell {
  live invitation = await Server.seats.invitation(code)

  <title>"Join {@invitation.table_name}"</title>
  <main class="flow narrow">
    <div class="felt dark stack centered">
      <div class="row">
        for seat in 0..@invitation.players.size { <Hare seat={seat}/> }
      </div>
      <h1>"You're invited to {@invitation.table_name}"</h1>
      <p>"At the table: {@invitation.players.join(", ")}"</p>
      <button
        class="primary"
        on.click={
          id = await Server.seats.join(code)
          router.replace("/tables/{id}")
        }
      >
        "Take a seat"
      </button>
    </div>
  </main>
}
