import test_tabs { css, open_tab }
import server/scenarios { kill, start }
import ./account { joined }
import ./main { play }

with scenarios

test "a host sees their own tables, newest first, and nobody else does" with test_tabs {
  play(() => {
    ann = joined("ann")
    _ = ann.send(Server.tables.open("Mondays"))
    _ = ann.send(Server.tables.open("Fridays"))
    expect ann.open_tab("/").texts(css(".table-list h2")) == ["Fridays", "Mondays"]
    expect joined("bo").open_tab("/").has_text(css("main"), "You aren't at a table yet.")
  })
}

test "a table is opened once, even if that's sent again after a restart" {
  play(() => {
    ann = joined("ann")
    same_call = ann.with_header("idempotency-key", "k1")
    _ = same_call.send(Server.tables.open("Fridays"))
    kill()
    start([])
    _ = same_call.send(Server.tables.open("Fridays"))
    expect ann.send(Server.tables.mine()).size == 1
  })
}

test "nobody hosts more than 20 tables" {
  play(() => {
    ann = joined("ann")
    for _ in 0..20 { _ = ann.send(Server.tables.open("Fridays")) }
    expect ann.send(Server.tables.open("One more")) fails e and e.message.contains("Close one")
  })
}

test "a visitor can read the rules, and a player can without leaving their screen" with test_tabs {
  play(() => {
    for tab in [open_tab("/"), joined("ann").open_tab("/")] {
      tab.click("How to play")
      expect tab.count(css(".habits li")) == 12
      expect tab.has_text(css(".rules"), "take 2 chips from them if you're right, and pay them 3")
      expect tab.has_text(css(".rules"), "regulars sometimes feint or hold back")
    }
  })
}
