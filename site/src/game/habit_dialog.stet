import widgets/dialog
import ../../../share/evidence
import ../../../share/habits { Habit }
import ../../../share/moves { Mark }
import ../../../share/sight { Sight }
import ./exhibits { Exhibits }

// Asks the player to pick a habit, with their notes on `subject` in view. `children` says what for.
pub view HabitDialog(
  sight: Sight,
  subject: Size,
  title: Str,
  accept: Str,
  children: view(),
  on.pick: Habit,
  on.close,
) {
  var picked: Habit? = none

  <dialog.Dialog class="habit-dialog" aria-label={title} on.close={on.close()}>
    <form
      data-never-store=""
      on.submit={
        await on.pick(@picked else return)
        on.close()
      }
    >
      <h2>{title}</h2>
      children()
      <Exhibits sight={sight} subject={subject} theory={@picked}/>
      <div class="options" role="group" aria-label="Habits">
        for habit in Habit.all {
          mark = Mark { subject, habit }
          <button
            type="button"
            class.crossed={sight.crossed_out.has(mark) or evidence.was_guessed(sight, mark)}
            aria-pressed={@picked == habit}
            on.click={@picked = habit}
          >
            {habit.label}
          </button>
        }
      </div>
      <footer>
        <button class="primary" disabled={@picked is none}>{accept}</button>
        <button type="button" on.click={on.close()}>"Cancel"</button>
      </footer>
    </form>
  </dialog.Dialog>
}
