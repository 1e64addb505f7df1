// What people do to a table from its lobby, its list of seats or the game's menu, and what they're
// asked first.
import browser { window }
import router
import widgets/dialog
import widgets/toasts
import ../../share/progress { Progress }
import ../../src/games
import ../../src/seats
import ../../src/tables { Guest, Lobby }

pub fn copy_invitation(code: Text) {
  if await Clipboard.write("{window.origin}/join/{code}") {
    toasts.show("The link is copied.", kind: :success)
  } else {
    toasts.show("Your browser wouldn't copy it. The code is {code}.", kind: :error, duration: 0s)
  }
}

pub fn change_invitation(table_id: Text) {
  detail = "The old link and code will stop working. Everyone here keeps their seat."
  if await dialog.confirm("Change the invitation?", detail: detail, accept: "Change it") {
    await Server.seats.change_invitation(table_id)
    toasts.show("The invitation is changed.", kind: :success)
  }
}

pub fn remove(lobby: Lobby, guest: Guest) {
  detail = if guest.is_regular {
    "If you seat them again during this game, they carry on with their chips."
  } else {
    "The invitation will change, so that they can't use it again."
  }

  is_harmless = guest.is_regular and lobby.progress is none
  if is_harmless or await dialog.confirm("Remove {guest.name}?", detail: detail, accept: "Remove") {
    await Server.seats.remove(lobby.id, guest.id)
  }
}

pub fn hand_over(table_id: Text, guest: Guest) {
  detail = "You'll be a guest, and only they can hand it back."
  if await dialog.confirm(
    "Hand the table to {guest.name}?",
    detail: detail,
    accept: "Hand it over",
  ) {
    await Server.tables.hand_over(table_id, guest.id)
  }
}

pub fn leave(lobby: Lobby) {
  var told = what_leaving_does(lobby)
  while await dialog.confirm("Leave {lobby.name}?", detail: told, accept: "Leave") {
    // Someone else may have gone, or a hand been dealt, while the question was open.
    latest = what_leaving_does(await Server.tables.lobby(lobby.id))
    if latest == told or latest.is_empty() {
      await Server.seats.leave(lobby.id)
      return router.replace("/")
    }

    told = latest
  }
}

// There's nothing to say between games.
fn what_leaving_does(lobby: Lobby) -> Text {
  progress = lobby.progress else return ""
  if progress.is_last_hand {
    has_cards = lobby.guests.any(guest => guest.is_me and progress.wait_of(guest.id) is none)
    if has_cards {
      return "This is the last hand. You still get your place in the results."
    }

    return "The game goes on without you."
  }

  dealt_in_next =
    lobby.guests.count(guest => not guest.is_me and progress.wait_of(guest.id) != some(:next_game))
  if dealt_in_next < 2 {
    return "That leaves too few players. Unless someone sits down first, the game ends with this hand and you get no place."
  }

  "The game goes on without you. If you sit down again before the last deal, you carry on with your chips."
}

pub fn end_label(progress: Progress) -> Str {
  if progress.is_between_hands { "End the game" } else { "End the game (between hands)" }
}

pub fn end_early(progress: Progress) {
  detail = "Any sealed guesses are judged and paid first, so the chips may change. Every habit is then revealed."
  if await dialog.confirm("End the game now?", detail: detail, accept: "End it") {
    await Server.games.end_early(progress.hand_id)
  }
}

pub fn close(lobby: Lobby) {
  question = "Close {lobby.name} for everyone?"
  if await dialog.confirm(question, accept: "Close it", is_destructive: true) {
    await Server.tables.close(lobby.id)
    router.replace("/")
  }
}
