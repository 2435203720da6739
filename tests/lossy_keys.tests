// Keys of a caller's own that don't always read back as they were written.
import bytes { Anywhere, Bytes }
import format
import groups { Groups, KeyKind }

// It writes itself in lower case.
data Name { text: Text }
Name is Bytes { is_saved = true }
Name is KeyKind { kind = "name" }

Name is StandIn {
  fn stand_in(self) -> Text { @text.lower_ascii() }

  fn from_stand_in(take text: Text) -> Name? { Name { text } }
}

fn name(text: Str) -> Name { Name { text } }

test "saving fails while a key wouldn't read back, and changes nothing" {
  var people = Groups<Name>.new(run: 1)
  for text in ["bo", "Ann"] { people.add(name(text)) }
  handles = [people.handle_of(name("bo")), people.handle_of(name("Ann"))]
  people.merge(name("bo"), name("Ann"))
  expect people.save() fails :lossy_key
  expect people.groups().map(group => group.members()) == [[name("bo"), name("Ann")]]
  expect handles.all(handle => people.group(handle)?.size() == 2) and people.old_handle_count() == 1
  people.add(name("cy"))
  expect "{people.handle_of(name("cy"))}" == "1:2"

  people.remove(name("cy"))
  people.remove(name("Ann"))
  loaded = Groups<Name>.load(people.save(), run: 2)
  expect loaded.groups().map(group => group.members()) == [[name("bo")]]
}

test "saving fails for two keys that are written alike, until the collection is emptied" {
  var people = Groups<Name>.new(run: 1)
  for text in ["Ann", "ann"] { people.add(name(text)) }
  expect people.save() fails :lossy_key

  people.clear()
  expect Groups<Name>.load(people.save(), run: 2).key_count() == 0
}

test "the run number is reported before a key" {
  var people = Groups<Name>.new(run: Int.max_value())
  people.add(name("Ann"))
  expect people.save() fails :largest_run
}

// Saving has to fail if one of the keys is lossy, and otherwise keep them all.
fn expect_kept_or_refused<K: Key + Copy + Owned + KeyKind + Bytes<Anywhere>>(
  keys: [K],
  is_lossy: fn(K) -> Bool,
) {
  var saved = Groups<K>.new(run: 1)
  for at, key in keys {
    saved.add(key)
    saved.merge(key, keys[at / 2 * 2])
  }

  snapshot = saved.save() catch :lossy_key {
    expect keys.any(is_lossy)
    return
  }

  loaded = Groups<K>.load(snapshot, run: 2)
  expect loaded.groups().map(group => group.members())
    == saved.groups().map(group => group.members())
  expect not keys.any(is_lossy)
}

// 0 and 1 read back as each other, 2 as 3, and 4 not at all.
data Muddled { number: u8 }
Muddled is Bytes { is_saved = true }
Muddled is KeyKind { kind = "muddled" }

Muddled is StandIn {
  fn stand_in(self) -> u8 {
    match @number {
      0 => 1
      1 => 0
      2 => 3
      else => @number
    }
  }

  fn from_stand_in(take number: u8) -> Muddled? {
    if number == 4 { none } else { Muddled { number } }
  }
}

test "a key is kept or refused, whether it reads back as another or not at all" (
  numbers: List<u8>,
) {
  expect_kept_or_refused(
    numbers.map(number => Muddled { number: number % 16 }),
    key => key.number is 0 | 1 | 2 | 4,
  )
}

data Login { shop: Int, names: List<Name> }
Login is Bytes { is_saved = true }
Login is KeyKind { kind = "login" }

test "a key is kept or refused, however deep its lossy part is" (logins: List<Login>) {
  expect_kept_or_refused(
    logins,
    login => login.names.any(part => part.text != part.text.lower_ascii()),
  )
}

// These have the kinds of Text and Int, but not their bytes.
type Word = Text where it.size <= 100

Word is StandIn {
  fn stand_in(self) -> List<u8> { @bytes.lower_ascii() }

  fn from_stand_in(take written: List<u8>) -> Word? { Word.of(try written.into_text()) }
}

type Score = Int where 0 <= it <= 15

Score is Bytes {
  fn put_to(self, edit out: bytes.Out, _: format.Levels) { out.put_int(min(self, 10)) }

  fn get_from<I: format.Reader of bytes.In>(edit input: I, _: format.Levels) -> Score? {
    Score.of(try input.int())
  }
}

test "text or a number that writes itself is kept or refused" (
  words: List<Word>,
  scores: List<Score>,
) {
  expect_kept_or_refused(words, word => word != word.lower_ascii())
  expect_kept_or_refused(scores, score => score > 10)
}
