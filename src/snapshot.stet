// The saved form of a collection, and its bytes. It has no nodes, birth numbers or counters, so it
// keeps no trace of a removed key, and there's little in it to forge.
import bytes { Anywhere, Bytes }
import format
import ./envelope
import ./handles { Handle, Run }
import ./key_map { Label, max_label_size, max_number_size }

// Callers have stored snapshots of this version. A change to the format needs another, and has to
// go on reading this one.
const format_version: u32 = 1

// A handle's text has up to 40 bytes, after two for its length, and its label follows.
const max_handle_size = 2 + 40 + max_label_size

// The contents have one byte for the record. Each of its four fields has two for its name, and
// starts with a number, a length or a count.
const max_framing_size = 1 + 4 * (2 + max_number_size)

// What a snapshot holds inside its envelope. Its fields' names are part of the format. Callers'
// saved/ folders record it by name, so renaming it would make each of them run `stet accept`.
pub data Contents is Bytes {
  // The name that the keys' KeyKind gives.
  kind: Text,
  run: Run,
  // The bytes of a `Map<K, Label>`, oldest key first. key_map.stet writes and reads them.
  keys: List<u8>,
  // A group's current handle comes before its old ones.
  handles: Map<Handle, Label>,
}

pub type SaveError =
  // The run number is the largest Int, so there's no greater one to load the snapshot with.
  | largest_run
  // A key in the collection wouldn't read back as itself.
  | lossy_key

pub SaveError is Shown {
  fn text(self) -> Text {
    match self {
      :largest_run => "the run number is the largest there is, so a snapshot could never be loaded"
      :lossy_key => "a key wouldn't read back as itself, so a snapshot would lose it"
    }
  }
}

pub type LoadError =
  // The run number isn't greater than this one, which the saved collection had.
  | stale_run(Run)
  // The snapshot is undamaged, but its format has this version, which is probably a later one.
  | unknown_version(u32)
  // The bytes are damaged, aren't a snapshot, or hold another kind of key.
  | unreadable

pub LoadError is Shown {
  fn text(self) -> Text {
    match self {
      :stale_run(saved) => "the run number has to be greater than the snapshot's, which is {saved}"
      :unknown_version(version) => "the snapshot's format has an unknown version, {version}"
      :unreadable => "the bytes aren't an undamaged snapshot of this kind of key"
    }
  }
}

pub fn Contents.encode(take self) -> List<u8> {
  claim (old self).is_spelled_by(result)

  envelope.seal(format_version, @into_bytes())
}

// This frees the keys' bytes, so that the envelope isn't a third copy of them.
fn Contents.into_bytes(take self) -> List<u8> {
  claim bytes.spells(result, old self)

  var out = List<u8>()
  out.reserve(@kind.size + @keys.size + max_handle_size * @handles.size + max_framing_size)
  bytes.encode_to(self, edit out)
  out
}

pub fn Contents.decode<K: Key + Copy + Owned + Bytes<Anywhere>>(sealed: [u8]) -> Contents
    fails LoadError {
  claim envelope.is_intact(sealed) or fails :unreadable
  claim every saved: Contents {
    if saved.is_spelled_by(sealed) { succeeds and result.is_like(saved) }
  }

  // This puts the keys' Map in a caller's saved/, so Stet refuses an upgrade that makes two keys
  // equal. It has to be here, since Stet only records Contents there if the function that reads it
  // also reads K. Otherwise a caller whose saved/ already has Contents wouldn't build.
  _ = format.to_read<Map<K, Label>, bytes.Format<Anywhere>>

  opened = envelope.open(sealed) else fail :unreadable
  if opened.version != format_version { fail :unknown_version(opened.version) }
  bytes.try_decode<Contents>(opened.contents) else fail :unreadable
}

// A handle from a later run could be issued again, and one without a group could come to lead to
// any.
pub fn Contents.has_sound_handles<K: Key + Copy + Owned>(self, keys: Map<K, Label>) -> Bool {
  claim result == @is_sound(keys.values())

  labels = Set.of(keys.values())
  @handles.all((handle, label) => handle.run <= @run and labels.has(label))
}

pub spec fn Contents.is_sound(self, key_labels: [Label]) -> Bool {
  every handle, label in @handles { handle.run <= @run and key_labels.has(label) }
}

// Unlike `==`, this goes by the order of the handles too.
pub spec fn Contents.is_like(self, other: Contents) -> Bool {
  @kind == other.kind
    and @run == other.run
    and @keys == other.keys
    and identical(@handles.entry_list(), other.handles.entry_list())
}

pub spec fn Contents.is_spelled_by(self, sealed: [u8]) -> Bool {
  envelope.is_intact(sealed)
    and envelope.version_of(sealed) == format_version
    and bytes.spells(envelope.contents_of(sealed), self)
}
