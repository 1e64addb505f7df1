// Someone with a seat. A person's id is their account's.
pub data Player { id: Text, name: Text }
