import unicode
import ./regulars { Regular }

// Someone with a seat. A person's id is their account's, and `name` is what this table calls them.
pub data Player { id: Text, name: Text, regular: Regular? = none }

// The house takes its turns in a background job, whose changes have this in place of a user's id.
pub const house_id = ""

pub fn Player.of(regular: Regular) -> Player {
  Player { id: "regular-{regular.name}", name: regular.title, regular }
}

// The player as they sit down with these others, under a name that tells them apart.
pub fn Player.joining(self, seated: [Player]) -> Player {
  claim result.id == @id and result.regular == @regular
  claim is_free(result.name, seated)
  claim result.name
    == if is_free(@name, seated) { @name } else { "{@name} {lowest_free_number(@name, seated)}" }

  if is_free(@name, seated) { return self }
  Player { ..self, name: numbered(@name, lowest_free_number(@name, seated)) }
}

// The same during a game, in which everyone who has been dealt in keeps their name.
pub fn Player.joining_game(self, seated: [Player], dealt_in: [Player]) -> Player {
  claim result.id == @id and result.regular == @regular
  claim not is_same_name(result.name, "you")
  claim every other in seated { not is_same_name(result.name, other.name) }
  claim every other in dealt_in { other.id == @id or not is_same_name(result.name, other.name) }

  name = dealt_in.first_where(other => other.id == @id)?.name else @name
  Player { ..self, name }.joining(seated + dealt_in.filter(other => other.id != @id))
}

fn lowest_free_number(name: Str, seated: [Player]) -> Int {
  claim result >= 2 and is_free(numbered(name, result), seated)
  claim every lower in 2..result { not is_free(numbered(name, lower), seated) }

  var number = 2
  while not is_free(numbered(name, number), seated) { number += 1 }
  number
}

fn numbered(name: Str, number: Int) -> Text { "{name} {number}" }

// The page calls whoever is looking at it "you".
fn is_free(name: Str, seated: [Player]) -> Bool {
  not is_same_name(name, "you") and not seated.any(other => is_same_name(name, other.name))
}

// It ignores capitals and spaces at either end, and counts a run of spaces as one.
pub fn is_same_name(a: Str, b: Str) -> Bool { name_key(a) == name_key(b) }

fn name_key(name: Str) -> Text { unicode.name_key(unicode.words(name).join(" ")) }
