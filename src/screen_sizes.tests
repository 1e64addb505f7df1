// Whether the page fits the screen. These run in Chromium.
import test_tabs { BrowserTab, css, wait }
import server/scenarios
import ./games { stacked_party }
import ./main { play }
import ./playing { at_seat }

with scenarios, test_tabs

// Whether all that matches is between the screen's sides.
fn is_in_view(tab: BrowserTab, part: Str, width: Int) -> Bool {
  tab.bounding_boxes(css(part)).all(box => 0 <= box.x and box.x + box.width <= F64(width))
}

fn are_cards_in_line(tab: BrowserTab) -> Bool {
  pairs = tab.bounding_boxes(css(".rivals .held .cards"))
  pairs.all(pair => pair.y == pairs[0].y)
}

fn are_cards_apart(tab: BrowserTab) -> Bool {
  cards = tab.bounding_boxes(css(".rivals .held :is(.face, .back)"))
  cards.all(card => cards.count(other => other.overlaps(card)) == 1)
}

test "the list of tables and a game of six fit a narrow phone" {
  set_time_limit(2m)
  play(() => {
    (party, width) =
      (stacked_party(["Ann", "Bo", "Cy", "Di", "Ed", "Flo"], best: 1), each(320, 360, 390))
    tab = party.people[0].open_tab("/")
    tab.resize(width, 740)
    expect is_in_view(tab, ".bar-buttons button", width)
      and not tab.overflows_horizontally(css("html"))

    for button in ["Fridays", "Name my habit", "Both under 6", "Seal my guess", "Fold"] {
      tab.click(button)
    }

    expect is_in_view(tab, ".sealed svg", width) and not tab.overflows_horizontally(css("html"))
    expect are_cards_in_line(tab) and are_cards_apart(tab)

    party.play_out()
    wait(2s)
    expect at_seat(tab, "Bo", ".gain") == ["+13"] and tab.texts(css(".pot strong")) == ["16"]
    expect are_cards_in_line(tab) and are_cards_apart(tab)

    party.people[2].send(Server.playing.set_away(party.hand(), true))
    wait(2s)
    expect at_seat(tab, "Cy", ".doing") == ["Stayed in, sitting out"]
    expect are_cards_in_line(tab) and are_cards_apart(tab)
    expect not tab.overflows_horizontally(css("html"))
  })
}
