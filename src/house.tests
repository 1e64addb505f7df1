import test_tabs { wait }
import server/scenarios { kill, start }
import ./account { joined }
import ./main { play }
import ./playing
import ./scenes { at_seat, party_of }

with scenarios, test_tabs

test "someone who keeps the table waiting is folded, and sits out until they're back" {
  play(() => {
    party = party_of(["Ann", "Bo"])
    (ann, bo) = (party.tab(0), party.tab(1))
    wait(55s)
    expect not bo.is_visible("Fold for them")
    expect party.people[1].send(Server.playing.hurry(party.hand())) fails e
      and e.message == "Everyone gets a minute before they're hurried."
    wait(10s)
    bo.click("Fold for them")
    expect at_seat(bo, "Ann", ".doing") == ["Folded, sitting out"]
    for button in ["Take the pot", "Next hand", "Stay in for 2"] {
      wait(1s)
      bo.click(button)
    }

    wait(5s)
    expect bo.is_visible("Hand 2 of 12") and at_seat(bo, "You", ".chips") == ["52 chips"]
    ann.click("I'm back")
    expect ann.is_visible("Next hand")
  })
}

test "the next hand can be dealt without someone who hasn't asked for it" {
  play(() => {
    party = party_of(["Ann", "Bo"])
    party.play_out()
    tab = party.tab(0)
    tab.click("Next hand")
    wait(65s)
    tab.click("Go on anyway")
    expect tab.is_visible("Hand 2 of 12") and at_seat(tab, "Bo", ".doing") == ["Choosing…"]
  })
}

test "the house still folds for someone who sits out after a restart" {
  play(() => {
    party = party_of(["Ann", "Bo"])
    tab = party.tab(1)
    tab.click("More")
    tab.click("Sit out")
    party.people[0].send(Server.playing.choose(party.hand(), :stay))
    kill()
    start([])
    wait(5s)
    expect party.sight(0).hand.holdings[1].choice == some(:fold)
  })
}

test "a newcomer can practice with the regulars, who take their own turns" {
  play(() => {
    tab = joined("Ann").open_tab("/")
    tab.click("Play a practice game")
    tab.click("Stay in for 2")
    expect tab.is_visible("It's Bramble's turn.")
    wait(6s)
    tab.click("Next hand")
    wait(6s)
    expect tab.is_visible("Hand 2 of 20") and tab.title() == "Your turn · Practice table"
  })
}
