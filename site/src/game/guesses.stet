// Naming your own habit, and hearing how everyone's guesses went.
import icons { Icon }
import ../../../share/house_rules { guess_penalty, guess_prize }
import ../../../share/moves { HandId }
import ../../../share/sight { SeenHand, Sight }
import ../../../src/playing
import ./habit_dialog { HabitDialog }
import ./words

pub view GuessButton(sight: Sight, hand_id: HandId) {
  live rivals = sight.rivals().size
  var is_asking = false

  if sight.hand.holdings[sight.me].guess is some(:sealed(habit)) {
    <button
      class="small sealed"
      aria-label="Withdraw your guess of {habit.label}"
      on.click={await Server.playing.guess(hand_id, none)}
    >
      "Sealed: {habit.label}"
      <Icon name={icons.x}/>
    </button>
  } else {
    <button class="small" on.click={@is_asking = true}>"Name my habit"</button>
  }
  if @is_asking {
    <HabitDialog
      sight={sight}
      subject={sight.me}
      title="What makes your ear twitch?"
      accept="Seal my guess"
      on.pick={await Server.playing.guess(hand_id, value)}
      on.close={@is_asking = false}
    >
      <p>
        "You'll find out at the next deal. If you're right, you win {words.chips(guess_prize * @rivals)} "
        "and a new habit. If not, it costs you {guess_penalty * @rivals}."
      </p>
    </HabitDialog>
  }
}

// A sentence for each guess that was judged after this hand.
pub fn verdicts(sight: Sight, hand: SeenHand) -> List<Text> {
  hand.order.filter_map(seat => {
    (who, whose) = (words.name(sight, seat), if seat == sight.me { "Your" } else { "Their" })
    match try hand.holdings[seat].guess {
      :right(habit) => "{who} named it! {whose} ear twitched on {habit.condition}."
      :wrong(some(habit)) => "You guessed wrong. Your habit wasn't {habit.condition}."
      :wrong(none) => "{who} tried to name their habit, and missed."
      :sealed(_) => none
    }
  })
}
