// What's said of those who have a seat during a game, but no cards.
import ../../share/progress { Progress, Until }
import ../../src/tables { Lobby }
import ./game/words
import ./table_actions { end_early, end_label }

// For someone who is waiting themselves.
pub view WaitingCard(lobby: Lobby, progress: Progress) {
  live me = lobby.guests.first_where(guest => guest.is_me) else panic("you have a seat")
  live is_resting =
    lobby.guests.all(guest => guest.is_regular or progress.wait_of(guest.id) is not none)

  <section class="card stack">
    <h2>"You're waiting to be dealt in"</h2>
    <p role="status">
      "The game is at hand {progress.hand_id.number}. "
      if progress.wait_of(@me.id) == some(:next_game) {
        "You'll be in the next game."
      } else if not @is_resting {
        "You'll be in the next hand."
      }
    </p>
    if @is_resting {
      <p class="muted">
        "There's no person left in this hand to ask for the next. The host can end the game, and start another."
      </p>
    }
    if lobby.is_host {
      <div>
        <button disabled={not progress.is_between_hands} on.click={await end_early(progress)}>
          {end_label(progress)}
        </button>
      </div>
    }
  </section>
}

// For the players.
pub view Company(lobby: Lobby) {
  live host = lobby.guests.first_where(guest => guest.is_host) else panic("a table has a host")

  <p class="company" role="status">
    if @host.is_me { "You're the host." } else { "{@host.name} is the host." }
    for until in Until.all {
      names = (lobby.progress?.waiters else []).filter(it => it.until == until).map(it => it.name)
      if names.is_empty() { continue }
      <strong>" Waiting for {awaited(until)}: {words.listed(names)}."</strong>
    }
  </p>
}

table awaited(until: Until) -> Str {
  :next_hand => "the next hand"
  :next_game => "the next game"
}
