// The standings once a game is over, when every habit can be told.
import ../../../share/sight { Sight }
import ../hare { Hare }
import ../player_name { PlayerName }
import ./guesses
import ./words

pub view Results(sight: Sight) {
  live ranked =
    sight.all_seats().sorted_by(seat => (not sight.seats[seat].has_place, -sight.seats[seat].chips))

  <section class="felt dark" aria-label="Results">
    <h2>{headline(sight)}</h2>
    // The player may not have been dealt into the last hand.
    if sight.hand.number == sight.length {
      for i, verdict in guesses.verdicts(sight, sight.hand) key i { <p class="late">{verdict}</p> }
    }
    <ol class="standings">
      for seat in @ranked { <Standing sight={sight} seat={seat}/> }
    </ol>
  </section>
}

view Standing(sight: Sight, seat: Int) {
  live player = sight.seats[seat]
  live named =
    sight.finished_hands().count(hand => hand.holdings.get(seat)?.guess is some(:right(_)))

  <li class.first={place(sight, seat) == 1} class.has-no-place={not @player.has_place}>
    <span class="place">{place(sight, seat).map(ordinal) else "Left"}</span>
    <Hare seat={seat}/>
    <strong><PlayerName name={words.name(sight, seat)}/></strong>
    <span class="final-chips">{words.chips(@player.chips)}</span>
    <span class="hands-played">{@player.hands.with_noun("hand", "hands")}</span>
    if @player.last_habit is some(habit) {
      <span class="habit">"Last habit: twitching on {habit.condition}"</span>
    }
    if @named > 0 {
      <span class="badge">"Named {@named.with_noun("habit", "habits")}"</span>
    }
  </li>
}

// Players with the same chips share a place.
fn place(sight: Sight, seat: Int) -> Int? {
  if not sight.seats[seat].has_place { return none }
  1 + sight.seats.count(other => other.has_place and other.chips > sight.seats[seat].chips)
}

table ordinal(place: Int) -> Text {
  1    => "1st"
  2    => "2nd"
  3    => "3rd"
  else => "{place}th"
}

fn headline(sight: Sight) -> Text {
  winners = sight.all_seats().filter(seat => place(sight, seat) == 1)
  if winners.is_empty() { return "Nobody stayed to the end" }
  who = words.names(sight, winners)
  if winners.size > 1 { "{who} tied for the win" } else { "{who} won the game" }
}
