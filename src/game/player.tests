// The names that these people get, if they sit down in this order.
fn seated_as(names: [Str]) -> List<Text> {
  var seated = List<Player>()
  for name in names {
    seated.push(Player { id: "{seated.size}", name }.joining(seated))
  }

  seated.map(player => player.name)
}

test is_same_name {
  "Sam", "sAM"                  => true
  "  Sam ", "Sam"               => true
  "Sam   Lee", "Sam Lee"        => true
  "Sam\u{a0}\tLee\n", "Sam Lee" => true
  "ÉMILE", "émile"              => true
  "e\u{301}mile", "\u{e9}mile"  => true
  "SamLee", "Sam Lee"           => false
  "Emile", "Émile"              => false
  "S\u{430}m", "Sam"            => false  // The first has a Cyrillic letter.
}

test "a name that's taken gets the lowest number that's free, after the whole of it" {
  expect seated_as(["Sam", "Sam 3", "sam", "SAM", "Sam 2"])
    == ["Sam", "Sam 3", "sam 2", "SAM 4", "Sam 2 2"]
  expect seated_as(["Sam  2", "Sam ", " Sam"]) == ["Sam  2", "Sam ", " Sam 3"]
  expect seated_as(["You", " YOU", "you 2", "your"]) == ["You 2", " YOU 3", "you 2 2", "your"]
}

test "a leaver's name stays theirs, unless it dates from before names had to differ" {
  (ann, sam) = (Player { id: "1", name: "Ann" }, Player { id: "2", name: "Sam" })
  (other_sam, second) = (Player { id: "3", name: "Sam" }, Player { id: "3", name: "Sam 2" })
  expect other_sam.joining_game([ann], [ann, sam]) == second
  expect other_sam.joining_game([ann], [ann, second]) == second
  expect sam.joining_game([ann, second], [ann, sam, second]) == sam
  expect other_sam.joining_game([ann, sam], [ann, sam, other_sam]) == second
}

type Spacing = tight | padded | spread
data Typed { is_you: Bool, is_loud: Bool, spacing: Spacing, number: Int? }

fn Typed.words(self) -> List<Text> {
  first: List<Text> = [if @is_you { "you" } else { "sam" }]
  if @number is some(number) { first + ["{number.floor_mod(4) + 1}"] } else { first }
}

fn Typed.text(self) -> Text {
  plain = match @spacing {
    :tight => @words().join(" ")
    :padded => " {@words().join(" ")}  "
    :spread => @words().join("   ")
  }

  if @is_loud { plain.upper_ascii() } else { plain }
}

test "names are numbered as a plain model of their words does it" (people: List<Typed>) {
  var taken: List<List<Text>> = [["you"]], expected = List<Text>()
  for person in people {
    var words = person.words(), name = person.text(), number = 1
    while taken.has(words) {
      number += 1
      words = person.words() + ["{number}"]
      name = "{person.text()} {number}"
    }

    taken.push(words)
    expected.push(name)
  }

  typed = people.map(person => person.text())
  expect seated_as(typed.map(name => name[..])) == expected
}
