// What the screens share.
import avatar { Avatar }
import icons { Icon }
import widgets/dialog
import widgets/toasts
import ../../src/account
import ./how_to_play { HowToPlay }
import ./sign_in { SignInAgain }

// Goes around every screen.
pub view Layout(children: view()) {
  <title>"The Twitching Ear"</title>
  if Server.session_ended { <SignInAgain/> }

  // An invisible screen keeps its typing and its scroll position.
  <div class.signed-out={Server.session_ended}>children()</div>

  // The last title wins, and the screen's may be private.
  if Server.session_ended { <title>"Sign in again"</title> }
}

// Goes around the screens that need an account.
pub view Shell(children: view()) in Layout {
  live name = await Server.account.my_name()
  var is_reading_rules = false

  task live { await Server.follow_changes() }

  <div class="shell">
    <header>
      <a class="brand" href="/"><Icon name={icons.rabbit}/>"The Twitching Ear"</a>
      <div class="row end bar-buttons">
        <button class="ghost small" aria-label="How to play" on.click={@is_reading_rules = true}>
          <Icon name={icons.book_open}/>
          <span class="wide-only">"How to play"</span>
        </button>
        <a href="/account" aria-label="Your account"><Avatar name={@name}/></a>
        <button class="ghost small" on.click={Server.sign_out("/")}>"Sign out"</button>
      </div>
    </header>
    children()
  </div>
  if @is_reading_rules {
    <dialog.Sheet
      side={:right}
      class="rules-sheet"
      aria-label="How to play"
      on.close={@is_reading_rules = false}
    >
      <div class="row">
        <h1>"How to play"</h1>
        <button class="end" on.click={@is_reading_rules = false}>"Close"</button>
      </div>
      <HowToPlay/>
    </dialog.Sheet>
  }
  <dialog.ConfirmDialog/>
  <toasts.ToastList/>
}

// Goes around a screen that's mostly a form.
pub view Narrow(children: view()) in Layout { <main class="flow narrow">children()</main> }

// An input and its label. If what's typed is refused, Stet puts the reason after the label, inside
// the div.
pub view Field(label: Str, ...input) {<div><label>{label} <input .../></label></div>}
