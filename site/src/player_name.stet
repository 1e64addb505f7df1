// A player's name on one line. If it has to be cut short, a number at its end still shows, since
// that may be all that tells two players apart.

pub view PlayerName(name: Str) {
  (start, ending) = apart(name)

  <span class="player-name">
    <span class="start">{start}</span>
    if ending is some(number) { <span class="end-number">" {number}"</span> }
  </span>
}

// The same for the middle of a sentence that has little room.
pub fn shortened(name: Str) -> Text {
  (start, ending) = apart(name)
  if start.char_count() <= longest_in_sentence { return name }
  kept = start.chars.list()[..longest_in_sentence - 1].map(char => "{char}").join("")
  if ending is some(number) { "{kept}… {number}" } else { "{kept}…" }
}

const longest_in_sentence = 16

// A name stays taken for a whole game, so a number that the table gives has up to three digits.
fn apart(name: Str) -> (Text, Text?) {
  (start, some(last)) = name.cut_last(' ') else return (name, none)
  if 1 <= last.size <= 3 and last.bytes.all(byte => byte.is_digit()) {
    (start, last)
  } else {
    (name, none)
  }
}

test apart {
  "Sam"     => ("Sam", none)
  "Sam Lee" => ("Sam Lee", none)
  "Sam 2"   => ("Sam", some("2"))
  "Sam 12"  => ("Sam", some("12"))
  "Sam 2 2" => ("Sam 2", some("2"))
}

test shortened {
  "Alexandra Jones 2"     => "Alexandra Jones 2"
  "Éléonore de la Tour"   => "Éléonore de la …"
  "Alexandra Johnstone 2" => "Alexandra Johns… 2"
}
