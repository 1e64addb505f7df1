// The code that gets someone a seat at a table. It's short enough to read out across a room.
import clock

// There's no 0, O, 1, I or L, which are easily mistaken for each other.
const alphabet = "23456789ABCDEFGHJKMNPQRSTUVWXYZ"
const length = 10

pub fn random() -> Text {
  List.filled_by(length, _ => "{Char(alphabet.bytes[clock.random_id(alphabet.size)])}").join("")
}

// Returns the code that someone meant, whatever their case, spaces and hyphens.
pub fn read(typed: Str) -> Text { typed.upper_ascii().replace("-", "").replace(" ", "") }

pub fn hyphenated(code: Str) -> Text { "{code[..length / 2]}-{code[length / 2..]}" }

expect hyphenated("ABCDEFGHJK") == "ABCDE-FGHJK"
expect read(" abcde-FGHJK ") == "ABCDEFGHJK"
