import ./regulars { Regular }

// Someone with a seat. A person's id is their account's.
pub data Player { id: Text, name: Text, regular: Regular? = none }

pub fn Player.of(regular: Regular) -> Player {
  Player { id: "regular-{regular.name}", name: regular.title, regular }
}
