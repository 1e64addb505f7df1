import widgets/dialog
import ../../../share/habits { Habit }

// Asks the player to pick one of the habits. `children` explains what for.
pub view HabitDialog(title: Str, accept: Str, children: view(), on.pick: Habit, on.close) {
  var picked: Habit? = none

  <dialog.Dialog class="habit-dialog" aria-label={title} on.close={on.close()}>
    <form
      data-never-store=""
      on.submit={
        await on.pick(@picked else return)
        on.close()
      }
    >
      <h2>{title}</h2>
      children()
      <div class="options" role="group" aria-label="Habits">
        for habit in Habit.all {
          <button type="button" aria-pressed={@picked == habit} on.click={@picked = habit}>
            {habit.label}
          </button>
        }
      </div>
      <footer>
        <button class="primary" disabled={@picked is none}>{accept}</button>
        <button type="button" on.click={on.close()}>"Cancel"</button>
      </footer>
    </form>
  </dialog.Dialog>
}
