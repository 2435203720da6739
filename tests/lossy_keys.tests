// Keys of a caller's own that don't always read back as they were written.
import bytes { Bytes }
import groups { Groups, KeyKind }

// It writes itself in lower case.
data Name { text: Text }
Name is Bytes { is_saved = true }
Name is KeyKind { kind = "name" }

Name is StandIn {
  fn stand_in(self) -> Text { @text.lower_ascii() }

  fn from_stand_in(take text: Text) -> Name? { Name { text } }
}

fn name(text: Str) -> Name { Name { text } }

test "saving fails while a key wouldn't read back, and changes nothing" {
  var people = Groups<Name>.new(run: 1)
  for text in ["bo", "Ann"] { people.add(name(text)) }
  people.merge(name("bo"), name("Ann"))
  expect people.save() fails
  expect people.groups().map(group => group.members()) == [[name("bo"), name("Ann")]]

  people.remove(name("Ann"))
  loaded = Groups<Name>.load(people.save(), run: 2)
  expect loaded.groups().map(group => group.members()) == [[name("bo")]]
}

test "saving fails for two keys that are written alike, until the collection is emptied" {
  var people = Groups<Name>.new(run: 1)
  for text in ["Ann", "ann"] { people.add(name(text)) }
  expect people.save() fails

  people.clear()
  expect Groups<Name>.load(people.save(), run: 2).key_count() == 0
}
