import sim
import test_tabs { becomes_true, css, open_tab }
import server/scenarios { TestClient }
import ./account { join_by_form, joined }
import ./main { play, race }
import ./tables

with scenarios

// Opens a table for the first of these people, seats the rest in order, and returns its id.
pub fn table_for(people: [TestClient]) -> Text {
  id = people[0].send(Server.tables.open("Fridays"))
  for guest in people[1..] { _ = guest.send(Server.seats.join(code_of(people[0], id))) }
  id
}

pub fn code_of(guest: TestClient, table_id: Str) -> Text {
  guest.send(Server.tables.lobby(table_id)).code
}

pub fn id_in_seat(guest: TestClient, table_id: Str, seat: Int) -> Text {
  copy guest.send(Server.tables.lobby(table_id)).guests[seat].id
}

fn names_at(guest: TestClient, table_id: Str) -> List<Text> {
  guest.send(Server.tables.lobby(table_id)).guests.map(other => other.name)
}

test "a code gets a friend one seat, however they type it and however often" {
  play(() => {
    (ann, bo) = (joined("ann"), joined("bo"))
    id = table_for([copy ann])
    expect bo.send(Server.tables.lobby(id)) fails e and e.kind is :not_found
    expect bo.send(Server.seats.join("AAAAA-AAAAA")) fails e and e.message.contains("No table has")
    expect bo.send(Server.seats.join(code_of(ann, id).lower_ascii())) == id
    expect bo.send(Server.seats.join(code_of(ann, id))) == id
    expect names_at(bo, id) == ["ann", "bo"]
  })
}

test "seven friends race for five seats, and five get one" (seed: sim.Seed) {
  play(() => {
    ann = joined("ann")
    id = table_for([copy ann])
    code = code_of(ann, id)
    friends = ["bo", "cy", "di", "ed", "flo", "gus", "hal"].map(name => joined(name))
    replies = race(seed, friends.size, i => friends[i].post_call(Server.seats.join(code)))
    expect replies.count(reply => reply.contains("All 6 seats are taken.")) == 2
    expect names_at(ann, id).size == 6
  })
}

test "someone who is removed can't come back with the code that they had" {
  play(() => {
    (ann, bo) = (joined("ann"), joined("bo"))
    id = table_for([copy ann, copy bo])
    old_code = code_of(bo, id)
    ann.send(Server.seats.remove(id, id_in_seat(ann, id, 1)))
    expect bo.send(Server.seats.join(old_code)) fails e and e.kind is :not_found
    expect bo.send(Server.tables.mine()).is_empty()
  })
}

test "a guest can leave, and only the host can remove someone or close the table" {
  play(() => {
    (ann, bo) = (joined("ann"), joined("bo"))
    id = table_for([copy ann, copy bo, joined("cy")])
    expect bo.send(Server.seats.remove(id, id_in_seat(bo, id, 2))) fails e and e.kind is :forbidden
    expect bo.send(Server.tables.close(id)) fails e and e.kind is :forbidden
    expect ann.send(Server.seats.leave(id)) fails e and e.message.contains("The host can't leave")
    bo.send(Server.seats.leave(id))
    expect names_at(ann, id) == ["ann", "cy"]
    ann.send(Server.tables.close(id))
    expect ann.send(Server.tables.mine()).is_empty()
  })
}

test "the host can fill the table with regulars, and removing one keeps the code" {
  play(() => {
    (ann, bo) = (joined("ann"), joined("bo"))
    id = table_for([copy ann, copy bo])
    code = code_of(ann, id)
    expect bo.send(Server.seats.add_regular(id)) fails e and e.kind is :forbidden
    for _ in 0..4 { ann.send(Server.seats.add_regular(id)) }
    expect ann.send(Server.seats.add_regular(id)) fails e and e.message == "All 6 seats are taken."
    ann.send(Server.seats.remove(id, id_in_seat(ann, id, 3)))
    expect names_at(bo, id) == ["ann", "bo", "Bramble", "Thistle", "Hazel"]
    expect code_of(ann, id) == code
  })
}

// ## Through the page

test "a host's link takes a newcomer through signing up to a seat" with test_tabs {
  play(() => {
    host = joined("ann").open_tab("/")
    host.type("Table name", "Fridays")
    host.click("Open the table")
    host.click("Copy link")
    path = "/join/{host.texts(css(".invite-code"))[0]}"
    expect host.copied() is some(link) and link.starts_with("http") and link.ends_with(path)

    friend = open_tab(path, browser: "phone")
    expect friend.has_text(css("main"), "You've been invited to a table.")
    join_by_form(friend, "bo")
    expect friend.is_visible("You're invited to Fridays")
    friend.click("Take a seat")
    expect becomes_true(2s, () => host.texts(css(".places strong")) == ["ann", "bo"])
    expect friend.count(css(".vacant")) == 4 and not friend.is_visible("Close this table")
  })
}

test "a wrong code is explained, and a guest who is removed is told" with test_tabs {
  play(() => {
    (ann, guest) = (joined("ann"), joined("bo").open_tab("/"))
    id = table_for([copy ann])
    guest.type("Their code", "nonsense")
    guest.click("Take a seat")
    expect guest.has_text(css("main"), "No table has that code.")
    guest.type("Their code", code_of(ann, id))
    guest.click("Take a seat")

    host = ann.open_tab("/tables/{id}")
    host.click("Remove bo")
    host.click("Remove")
    expect becomes_true(2s, () => guest.has_text(css("h1"), "You don't have a seat"))
    host.click("Close this table")
    host.click("Close it")
    expect host.has_text(css("main"), "You aren't at a table yet.")
  })
}
