// The player's notebook has a page on each ear at the table. It lays out the evidence, and leaves
// the thinking to them.
import icons { Icon }
import widgets/tabs
import ../../../share/evidence
import ../../../share/habits { Habit }
import ../../../share/moves { HandId, Mark }
import ../../../share/sight { Sight }
import ../../../src/playing
import ../hare { Ears, Hare }
import ../player_name { PlayerName }
import ./exhibits { Exhibits }
import ./words

pub view Notebook(sight: Sight, hand_id: HandId) {
  var picked = sight.rivals()[0]

  // Whoever was picked may not be in this hand.
  live subject = if sight.hand.holdings.has(@picked) { @picked } else { sight.rivals()[0] }

  <aside class="card notebook" aria-label="Your notebook">
    <h2>"Your notebook"</h2>
    <tabs.Tabs
      id="notebook"
      aria-label="Whose ear"
      items={sight.rivals() + [sight.me]}
      selected={@subject}
      on.select={@picked = value}
    >
      view label(seat) {
        <Hare seat={seat} ears={if seat == sight.me { Ears.hidden } else { Ears.still }}/>
        <span class="tab-name"><PlayerName name={words.name(sight, seat)}/></span>
      }
    </tabs.Tabs>
    <tabs.Panel id="notebook">
      <NotebookPage key={@subject} sight={sight} hand_id={hand_id} subject={@subject}/>
    </tabs.Panel>
  </aside>
}

view NotebookPage(sight: Sight, hand_id: HandId, subject: Size) {
  var theory: Habit? = none

  <Exhibits sight={sight} subject={subject} theory={@theory}/>
  if subject != sight.me { <p class="stare-count">{stare_count(sight, subject)}</p> }
  <p class="hint">
    if @theory is some(habit) {
      "Ringed: the hands where an ear would twitch on {habit.condition}."
    } else {
      "Pick a habit to ring the hands that fit it, or cross it out."
    }
  </p>
  <ul class="suspects">
    for habit in Habit.all {
      <Suspect
        sight={sight}
        hand_id={hand_id}
        mark={Mark { subject, habit }}
        theory={edit @theory}
      />
    }
  </ul>
}

fn stare_count(sight: Sight, rival: Int) -> Text {
  twitching = evidence.stares_by_ear(sight, rival, twitched: true)
  still = evidence.stares_by_ear(sight, rival, twitched: false)
  if twitching + still == 0 { return "No stares to go by yet." }
  "Stares: {twitching} at a twitching ear, {still} at a still one."
}

view Suspect(sight: Sight, hand_id: HandId, mark: Mark, edit theory: Habit?) {
  live habit = mark.habit
  live was_guessed = evidence.was_guessed(sight, mark)

  // A mark shows at once, while it's still being saved.
  live saving = Server.playing.cross_out.pending.last_where(call => call.args.mark == mark)
  live is_crossed = @was_guessed or (@saving?.args.is_crossed else sight.crossed_out.has(mark))

  <li class.crossed={@is_crossed}>
    <button
      class="plain theory"
      aria-label="Try {@habit.label}"
      aria-pressed={@theory == @habit}
      on.click={@theory = if @theory == @habit { none } else { @habit }}
    >
      {@habit.label}
    </button>
    <button
      class="ghost icon small"
      aria-label={
        if @is_crossed { "Bring back {@habit.label}" } else { "Cross out {@habit.label}" }
      }
      disabled={@was_guessed}
      on.click={Server.playing.cross_out(hand_id, mark, not @is_crossed)}
    >
      <Icon name={if @is_crossed { icons.undo_2 } else { icons.x }}/>
    </button>
  </li>
}
