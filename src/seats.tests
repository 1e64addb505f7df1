import sim
import test_tabs { becomes_true, css, open_tab }
import server/scenarios { TestClient }
import ./account { join_by_form, joined, joined_as }
import ./games { Party }
import ./main { play, race }
import ./tables
import ./playing

with scenarios

// Opens a table for the first of these people, seats the rest in order, and returns its id.
pub fn table_for(people: [TestClient]) -> Text {
  id = people[0].send(Server.tables.open("Fridays"))
  for guest in people[1..] { _ = guest.send(Server.seats.join(code_of(people[0], id))) }
  id
}

pub fn code_of(guest: TestClient, table_id: Str) -> Text {
  guest.send(Server.tables.lobby(table_id)).code
}

pub fn id_in_seat(guest: TestClient, table_id: Str, seat: Int) -> Text {
  copy guest.send(Server.tables.lobby(table_id)).guests[seat].id
}

fn names_at(guest: TestClient, table_id: Str) -> List<Text> {
  guest.send(Server.tables.lobby(table_id)).guests.map(other => other.name)
}

test "a code gets a friend one seat, however they type it and however often" {
  play(() => {
    (ann, bo) = (joined("ann"), joined("bo"))
    id = table_for([copy ann])
    expect bo.send(Server.tables.lobby(id)) fails e and e.kind is :not_found
    expect bo.send(Server.seats.join("AAAAA-AAAAA")) fails e and e.message.contains("No table has")
    expect bo.send(Server.seats.join(code_of(ann, id).lower_ascii())) == id
    expect bo.send(Server.seats.join(code_of(ann, id))) == id
    expect names_at(bo, id) == ["ann", "bo"]
  })
}

test "seven friends race for five seats, and five get one" (seed: sim.Seed) {
  play(() => {
    ann = joined("ann")
    id = table_for([copy ann])
    code = code_of(ann, id)
    friends = ["bo", "cy", "di", "ed", "flo", "gus", "hal"].map(name => joined(name))
    replies = race(seed, friends.size, i => friends[i].post_call(Server.seats.join(code)))
    expect replies.count(reply => reply.contains("All 6 seats are taken.")) == 2
    expect names_at(ann, id).size == 6
  })
}

test "someone who is removed can't come back with the code that they had" {
  play(() => {
    (ann, bo) = (joined("ann"), joined("bo"))
    id = table_for([copy ann, copy bo])
    old_code = code_of(bo, id)
    ann.send(Server.seats.remove(id, id_in_seat(ann, id, 1)))
    expect bo.send(Server.seats.join(old_code)) fails e and e.kind is :not_found
    expect bo.send(Server.tables.mine()).is_empty()
  })
}

test "a guest can leave, and only the host can remove someone or close the table" {
  play(() => {
    (ann, bo) = (joined("ann"), joined("bo"))
    id = table_for([copy ann, copy bo, joined("cy")])
    expect bo.send(Server.seats.remove(id, id_in_seat(bo, id, 2))) fails e and e.kind is :forbidden
    expect bo.send(Server.tables.close(id)) fails e and e.kind is :forbidden
    expect ann.send(Server.seats.leave(id)) fails e and e.message.contains("The host can't leave")
    bo.send(Server.seats.leave(id))
    expect names_at(ann, id) == ["ann", "cy"]
    ann.send(Server.tables.close(id))
    expect ann.send(Server.tables.mine()).is_empty()
  })
}

test "the host can fill the table with regulars, and removing one keeps the code" {
  play(() => {
    (ann, bo) = (joined("ann"), joined("bo"))
    id = table_for([copy ann, copy bo])
    code = code_of(ann, id)
    expect bo.send(Server.seats.add_regular(id)) fails e and e.kind is :forbidden
    for _ in 0..4 { ann.send(Server.seats.add_regular(id)) }
    expect ann.send(Server.seats.add_regular(id)) fails e and e.message == "All 6 seats are taken."
    ann.send(Server.seats.remove(id, id_in_seat(ann, id, 3)))
    expect names_at(bo, id) == ["ann", "bo", "Bramble", "Thistle", "Hazel"]
    expect code_of(ann, id) == code
  })
}

// ## Names

pub fn people_named(names: [Str]) -> List<TestClient> {
  List.filled_by(names.size, i => joined_as("person-{i}", names[i]))
}

test "the names at a table differ, and each lasts as long as its seat" with test_tabs {
  play(() => {
    everyone = people_named(["Sam", "Sam", "sam", "you", "Bramble", "Sam", "Sam 2"])
    party = Party { table_id: table_for(everyone[..5]), people: everyone[..5] }
    (host, id) = (everyone[0], party.table_id)
    code = code_of(host, id)
    host.send(Server.seats.add_regular(id))
    names: List<Text> = ["Sam", "Sam 2", "sam 3", "you 2", "Bramble", "Bramble 2"]
    expect names_at(host, id) == names and host.send(Server.tables.mine())[0].players == names
    expect host.send(Server.tables.lobby(id)).guests.find_where(guest => guest.is_regular) == 5
    expect everyone[5].open_tab("/join/{code}").is_visible("At the table: {names.join(", ")}")

    tab = party.tab(0)
    expect tab.texts(css(".places strong")) == names
    tab.click("Deal the first hand")
    expect party.sight(1).seats.map(seat => seat.name) == names
    expect tab.texts(css(".rivals .who strong")) == names[1..]
    for person in party.people { person.send(Server.playing.choose(party.hand(), :fold)) }
    scenarios.wait(5s)
    for button in ["More", "End the game", "End it"] { tab.click(button) }
    expect tab.texts(css(".standings strong")).sorted() == (["You"] + names[1..]).sorted()

    expect names_at(everyone[1], table_for([copy everyone[1]])) == ["Sam"]
    expect everyone[1].send(Server.account.my_name()) == "Sam"

    everyone[1].send(Server.seats.leave(id))
    _ = everyone[2].send(Server.seats.join(code))
    expect names_at(host, id) == ["Sam", "sam 3", "you 2", "Bramble", "Bramble 2"]
    _ = everyone[5].send(Server.seats.join(code))
    host.send(Server.seats.remove(id, id_in_seat(host, id, 4)))
    _ = everyone[6].send(Server.seats.join(code))
    expect names_at(host, id) == ["Sam", "sam 3", "you 2", "Bramble", "Sam 2", "Sam 2 2"]
  })
}

test "a host who is named you gets a number, and so does the longest name" {
  play(() => {
    longest = "W".repeat(100)
    people = people_named(["You", longest, longest])
    expect names_at(people[0], table_for(people)) == ["You 2", longest, "{longest} 2"]
  })
}

test "five Sams who sit down at once each get a number of their own" (seed: sim.Seed) {
  play(() => {
    sams = people_named(["Sam"; 6])
    id = table_for(sams[..1])
    code = code_of(sams[0], id)
    _ = race(seed, 5, i => sams[i + 1].post_call(Server.seats.join(code)))
    expect names_at(sams[0], id) == ["Sam", "Sam 2", "Sam 3", "Sam 4", "Sam 5", "Sam 6"]
  })
}

// ## Through the page

test "a host's link takes a newcomer through signing up to a seat" with test_tabs {
  play(() => {
    host = joined("ann").open_tab("/")
    host.type("Table name", "Fridays")
    host.click("Open the table")
    host.click("Copy link")
    path = "/join/{host.texts(css(".invite-code"))[0]}"
    expect host.copied() is some(link) and link.starts_with("http") and link.ends_with(path)

    friend = open_tab(path, browser: "phone")
    expect friend.has_text(css("main"), "You've been invited to a table.")
    join_by_form(friend, "bo")
    expect friend.is_visible("You're invited to Fridays")
    friend.click("Take a seat")
    expect becomes_true(2s, () => host.texts(css(".places strong")) == ["ann", "bo"])
    expect friend.count(css(".vacant")) == 4 and not friend.is_visible("Close this table")
  })
}

test "a wrong code is explained, and a guest who is removed is told" with test_tabs {
  play(() => {
    (ann, guest) = (joined("ann"), joined("bo").open_tab("/"))
    id = table_for([copy ann])
    guest.type("Their code", "nonsense")
    guest.click("Take a seat")
    expect guest.has_text(css("main"), "No table has that code.")
    guest.type("Their code", code_of(ann, id))
    guest.click("Take a seat")

    host = ann.open_tab("/tables/{id}")
    host.click("Remove bo")
    host.click("Remove")
    expect becomes_true(2s, () => guest.has_text(css("h1"), "You don't have a seat"))
    host.click("Close this table")
    host.click("Close it")
    expect host.has_text(css("main"), "You aren't at a table yet.")
  })
}
