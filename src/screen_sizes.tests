// Whether the page fits the screen. These run in Chromium.
import test_tabs { BrowserTab, css, open_tab, wait }
import server/scenarios
import ../share/habits { Habit }
import ./account { joined, signed_in }
import ./games
import ./main { play }
import ./people { invited }
import ./playing
import ./scenes {
  Party, at_seat, code_of, party_of, people_named, seated_party, stacked_party, table_for,
}
import ./tables

with scenarios, test_tabs

const longest_name = "W".repeat(100)

// Whether all that matches is between the screen's sides.
fn is_in_view(tab: BrowserTab, part: Str, width: Int) -> Bool {
  tab.bounding_boxes(css(part)).all(box => 0 <= box.x and box.x + box.width <= F64(width))
}

fn are_cards_in_line(tab: BrowserTab) -> Bool {
  pairs = tab.bounding_boxes(css(".rivals .held .cards"))
  pairs.all(pair => pair.y == pairs[0].y)
}

fn are_cards_apart(tab: BrowserTab) -> Bool {
  cards = tab.bounding_boxes(css(".rivals .held :is(.face, .back)"))
  cards.all(card => cards.count(other => other.overlaps(card)) == 1)
}

test "the list of tables and a game of six fit a narrow phone" {
  set_time_limit(2m)
  play(() => {
    (party, width) =
      (stacked_party(["Ann", "Bo", "Cy", "Di", "Ed", "Flo"], best: 1), each(320, 360, 390))
    tab = party.people[0].open_tab("/")
    tab.resize(width, 740)
    expect is_in_view(tab, ".bar-buttons button", width)
      and not tab.overflows_horizontally(css("html"))

    for button in ["Fridays", "Name my habit", "Both under 6", "Seal my guess", "Fold"] {
      tab.click(button)
    }

    expect is_in_view(tab, ".sealed svg", width) and not tab.overflows_horizontally(css("html"))
    expect are_cards_in_line(tab) and are_cards_apart(tab)

    party.play_out()
    wait(2s)
    expect at_seat(tab, "Bo", ".gain") == ["+13"] and tab.texts(css(".pot strong")) == ["16"]
    expect are_cards_in_line(tab) and are_cards_apart(tab)

    party.people[2].send(Server.playing.set_away(party.hand(), true))
    wait(2s)
    expect at_seat(tab, "Cy", ".doing") == ["Stayed in, sitting out"]
    expect are_cards_in_line(tab) and are_cards_apart(tab)
    expect not tab.overflows_horizontally(css("html"))
  })
}

test "long names fit a phone's screen, from the invitation to the results" {
  set_time_limit(2m)
  play(() => {
    people = ["a", "b", "c", "d", "e", "f"].map(initial => joined(initial + "w".repeat(59)))
    party = Party(people, table_name: "W".repeat(40))
    (host, id) = (party.people[0], party.table_id)
    tab = host.open_tab("/")
    tab.resize(360, 740)
    var too_wide = ["/", "/join/{code_of(host, id)}", "/tables/{id}"].filter(path => {
      tab.visit(path)
      tab.overflows_horizontally(css("html"))
    })

    host.send(Server.games.start(id, :short))
    for seat, person in party.people {
      person.send(Server.playing.guess(party.hand(), :odd))
      party.stare(seat, at: (seat + 1) % 6, bet: :odd)
    }

    party.next_hand()
    party.play_out()
    for screen in ["game", "results"] {
      if screen == "results" { host.send(Server.games.end_early(party.hand())) }
      scenarios.wait(2s)
      tab.click("Hand by hand")
      if tab.overflows_horizontally(css("html")) { too_wide.push(screen) }
    }

    expect too_wide == []
  })
}

// Whether the numbers that tell names apart are all drawn inside these parts of the page.
fn shows_numbers(tab: BrowserTab, part: Str) -> Bool {
  (boxes, numbers) = (tab.bounding_boxes(css(part)), tab.bounding_boxes(css("{part} .end-number")))
  not numbers.is_empty()
    and numbers.all(
      number => number.width > 0 and boxes.any(box => {
        box.overlaps(number) and box.x <= number.x and number.x + number.width <= box.x + box.width
      })
    )
}

test "a name that's too long for its place still shows its number" {
  set_time_limit(2m)
  play(() => {
    party = seated_party([longest_name[..]; 6])
    tab = party.tab(0)
    tab.resize(360, 740)
    expect tab.texts(css(".seat-list strong"))[..2] == [longest_name, "{longest_name} 2"]
    expect shows_numbers(tab, ".seat-list li")

    tab.click("Deal the first hand")
    expect shows_numbers(tab, ".seat") and shows_numbers(tab, "[role=tab]")

    party.play_out()
    party.people[0].send(Server.games.end_early(party.hand()))
    scenarios.wait(2s)
    expect shows_numbers(tab, ".standings li") and not tab.overflows_horizontally(css("html"))
  })
}

test "on a phone, six players' ears, cards and buttons are in view together" {
  set_time_limit(2m)
  play(() => {
    is_worst = each(false, true)
    names: [Str] = ["Ann", "Bo", "Cy", "Di", "Ed", "Flo"]
    party = party_of(if is_worst { [longest_name[..]; 6] } else { names })
    for _ in 1..6 { party.next_hand() }
    for seat in if is_worst { [1, 2, 3, 4, 5].list() } else { [1].list() } {
      party.people[seat].send(Server.playing.guess(party.hand(), party.wrong_guess_for(seat)))
    }

    party.next_hand()
    if is_worst {
      for seat in 0..6 { party.stare(seat, at: (seat + 1) % 6, bet: :big_card) }
    }

    tab = party.people[0].open_tab("/")
    tab.resize(390, 800)
    tab.click("Fridays")
    expect tab.is_visible("Stay in for 2") and tab.is_visible("Fold")
    parts = [(".rivals .hare", 5), (".rivals .ear", 5), (".mine .face", 2), (".controls button", 2)]
    for (part, count) in parts.list() + if is_worst { [] } else { [(".verdict", 1)] } {
      boxes = tab.bounding_boxes(css(part))
      expect boxes.size == count
      expect boxes.all(box => 0 <= box.y and box.y + box.height <= 800)
      expect boxes.all(box => 0 <= box.x and box.x + box.width <= 390)
    }

    tab.visit("/")
    tab.click("Play a practice game")
    expect tab.is_visible("Practice table") and tab.is_visible("Hand 1 of 20")
  })
}

// ## Every screen, from 320 pixels up

// The common phones, and either side of each width at which the layout changes.
const widths = [320, 344, 360, 390, 480, 600, 767, 768, 895, 896, 1119, 1120]

// Nothing may be wider than one of these that it's in.
const containers: [Str] = [
  "html", "dialog", "form", "[role=menu]", "button", ".felt", ".seat", ".seat-list li",
]

// What's wrong with the screen that's showing, at each width.
fn misfits(tab: BrowserTab, screen: Str) -> List<Text> {
  wait(2s)
  var faults = List<Text>()
  for width in widths {
    tab.resize(width, 740)
    for part in containers {
      if tab.is_visible(css(part)) and tab.overflows_horizontally(css(part)) {
        faults.push("{screen} at {width}: {part} overflows")
      }
    }

    if not is_in_view(tab, ":is(a, button, input):not(.history *)", width) {
      faults.push("{screen} at {width}: a control is cut off")
    }

    if tab.is_visible(css(".rivals")) and not (are_cards_in_line(tab) and are_cards_apart(tab)) {
      faults.push("{screen} at {width}: the cards are out of line or overlap")
    }
  }

  faults
}

fn misfits_at(tab: BrowserTab, paths: [Text]) -> List<Text> {
  paths.flat_map(path => {
    tab.visit(path)
    misfits(tab, path)
  })
}

// The same once these buttons have been pressed. It then closes what they opened.
fn misfits_behind(tab: BrowserTab, buttons: [Str]) -> List<Text> {
  for button in buttons { tab.click(button) }
  faults = misfits(tab, buttons.join(", "))
  tab.press("escape")
  faults
}

test "every screen outside a game fits" {
  set_time_limit(5m)
  play(() => {
    people = people_named([longest_name[..]; 6])
    (host, id) = (people[0], table_for(people[..5]))
    _ = host.send(Server.tables.open("W".repeat(40)))
    _ = invited("w".repeat(60))
    tab = host.open_tab("/")
    var faults = misfits_at(open_tab("/"), [
      "/", "/how-to-play", "/forgot-password", "/reset", "/nowhere",
    ])
      + misfits_at(signed_in("admin").open_tab("/"), [
        "/",
        "/account",
        "/people",
        "/join/{code_of(host, id)}",
      ])
      + misfits_at(tab, ["/", "/tables/{id}"])
    for button in ["How to play", "Remove {longest_name} 2"] {
      faults += misfits_behind(tab, [button])
    }

    expect faults == []
  })
}

test "every screen of a game fits, with the rivals' cards in line and apart" {
  set_time_limit(5m)
  play(() => {
    (size, name) = (each(2..=6), each("Bo", longest_name))
    party = stacked_party(List.filled(size, name), best: 1)
    (host, hand, tab) = (party.people[0], party.hand(), party.tab(0))
    host.send(Server.playing.guess(hand, Habit.all.max_by(habit => habit.label.size)))
    party.stare(1, at: 0, bet: :odd)
    var faults = misfits(tab, "a new hand")

    party.stare(0, at: 1, bet: :threes)
    party.play_out()
    party.people[size - 1].send(Server.playing.set_away(hand, true))
    tab.click("Hand by hand")
    faults += misfits(tab, "a showdown")

    host.send(Server.games.end_early(hand))
    faults += misfits(tab, "the results")
    expect faults == []
  })
}

test "a game's menu and dialogs fit, and so does the screen of someone who is waiting" {
  set_time_limit(5m)
  play(() => {
    party = stacked_party([longest_name[..]; 5], best: 1).joined_by("Di")
    party.next_hand()
    tab = party.tab(0)
    var faults = misfits_behind(tab, ["Stare at {longest_name} 2"])
      + misfits_behind(tab, ["Name my habit"])
      + misfits_behind(tab, ["More"])
      + misfits_behind(tab, ["More", "Manage the seats"])
      + misfits_behind(party.tab(1), ["More", "Leave this table"])

    party.leave(5)
    faults += misfits(party.joined_by("Ed").tab(6), "waiting")
    expect faults == []
  })
}
