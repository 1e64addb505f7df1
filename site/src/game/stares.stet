// Staring at a rival, and seeing who is staring at whom.
import icons { Icon }
import ../../../share/house_rules { stare_penalty, stare_prize }
import ../../../share/moves { HandId, Stare }
import ../../../share/sight { SeenHand, SeenStare, Sight }
import ../../../src/playing
import ../player_name
import ./habit_dialog { HabitDialog }

pub view StareButton(sight: Sight, hand_id: HandId, target: Size) {
  live name = sight.seats[target].name
  var is_asking = false

  <button class="small" aria-label="Stare at {@name}" on.click={@is_asking = true}>
    <Icon name={icons.eye}/>
    "Stare"
  </button>
  if @is_asking {
    <HabitDialog
      sight={sight}
      subject={target}
      title="What is {@name} holding?"
      accept="Stare"
      on.pick={await Server.playing.stare(hand_id, Stare { target, bet: value })}
      on.close={@is_asking = false}
    >
      <p>
        if sight.hand.holdings[target].twitches == true {
          "Their ear is twitching. "
        } else {
          "Their ear is still. "
        }
        "If their cards fit, you take {stare_prize} chips from them. If not, you pay them {stare_penalty}. "
        "They'll see you staring, but not what you picked."
      </p>
    </HabitDialog>
  }
}

pub fn describe(sight: Sight, stare: SeenStare) -> Text {
  target = if stare.target == sight.me {
    "you"
  } else {
    player_name.shortened(sight.seats[stare.target].name)
  }

  what = match stare.is_right {
    none => "Staring at {target}"
    some(true) => "Read {target} right"
    some(false) => "Misread {target}"
  }

  if stare.bet is some(bet) { "{what}: {bet.label}" } else { what }
}

pub fn describe_with_ear(sight: Sight, hand: SeenHand, stare: SeenStare) -> Text {
  what = describe(sight, stare)
  match hand.twitches_under(stare) {
    some(true) => "{what} (twitching ear)"
    some(false) => "{what} (still ear)"
    none => what
  }
}
