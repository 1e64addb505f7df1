// The standings once a game is over, when every habit can be told.
import ../../../share/sight { Sight }
import ../hare { Hare }
import ../player_name { PlayerName }
import ./guesses
import ./words

pub view Results(sight: Sight) {
  live ranked = sight.hand.order.sorted_by(seat => (place(sight, seat), seat))

  <section class="felt dark" aria-label="Results">
    <h2>{headline(sight)}</h2>
    for i, verdict in guesses.verdicts(sight, sight.hand) key i { <p class="late">{verdict}</p> }
    <ol class="standings">
      for seat in @ranked { <Standing sight={sight} seat={seat}/> }
    </ol>
  </section>
}

view Standing(sight: Sight, seat: Int) {
  live player = sight.seats[seat]
  live named =
    sight.finished_hands().count(hand => hand.holdings.get(seat)?.guess is some(:right(_)))

  <li class.first={place(sight, seat) == 1}>
    <span class="place">{ordinal(place(sight, seat))}</span>
    <Hare seat={seat}/>
    <strong><PlayerName name={words.name(sight, seat)}/></strong>
    <span class="final-chips">{words.chips(@player.chips)}</span>
    if @player.last_habit is some(habit) {
      <span class="habit">"Last habit: twitching on {habit.condition}"</span>
    }
    if @named > 0 {
      <span class="badge">"Named {@named.with_noun("habit", "habits")}"</span>
    }
  </li>
}

// Players with the same chips share a place.
fn place(sight: Sight, seat: Int) -> Int {
  1 + sight.seats.count(other => other.chips > sight.seats[seat].chips)
}

table ordinal(place: Int) -> Text {
  1    => "1st"
  2    => "2nd"
  3    => "3rd"
  else => "{place}th"
}

fn headline(sight: Sight) -> Text {
  winners = sight.hand.order.sorted().filter(seat => place(sight, seat) == 1)
  who = words.names(sight, winners)
  if winners.size > 1 { "{who} tied for the win" } else { "{who} won the game" }
}
