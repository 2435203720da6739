// The saved form of a collection, and its bytes. It has no nodes, birth numbers or counters, so it
// keeps no trace of a removed key, and there's little in it to forge.
import bytes { Anywhere, Bytes }
import ./envelope
import ./handles { Handle, Run }
import ./key_map { LabeledKey, Label, max_label_size, max_number_size }
import ./savable { KeyKind }

// Callers have stored snapshots of this version. A change to the format needs another, and has to
// go on reading this one.
const format_version: u32 = 1

// A handle's text has up to 40 bytes, after two for its length, and its label follows.
const max_handle_size = 2 + 40 + max_label_size

// The contents have one byte for the record. Each of its four fields has two for its name, and
// starts with a number, a length or a count.
const max_framing_size = 1 + 4 * (2 + max_number_size)

// The reader of a Map keeps its order, and refuses a key that appears twice.
pub data Snapshot<K: Key + Copy + Owned> {
  kind: Text,
  run: Run,
  // Oldest first.
  keys: Map<K, Label>,
  // A group's current handle comes before its old ones.
  handles: Map<Handle, Label>,
}

// What goes in the envelope. Its fields' names are part of the format. Its keys are a Map's bytes.
data Contents is Bytes { kind: Text, run: Run, keys: List<u8>, handles: Map<Handle, Label> }

pub type SaveError =
  // The run number is the largest Int, so there's no greater one to load the snapshot with.
  | largest_run
  // A key in the collection wouldn't read back as itself.
  | lossy_key

pub SaveError is Shown {
  fn text(self) -> Text {
    match self {
      :largest_run => "the run number is the largest there is, so a snapshot could never be loaded"
      :lossy_key => "a key wouldn't read back as itself, so a snapshot would lose it"
    }
  }
}

pub type LoadError =
  // The run number isn't greater than this one, which the saved collection had.
  | stale_run(Run)
  // The snapshot is undamaged, but its format has this version, which is probably a later one.
  | unknown_version(u32)
  // The bytes are damaged, aren't a snapshot, or hold another kind of key.
  | unreadable

pub LoadError is Shown {
  fn text(self) -> Text {
    match self {
      :stale_run(saved) => "the run number has to be greater than the snapshot's, which is {saved}"
      :unknown_version(version) => "the snapshot's format has an unknown version, {version}"
      :unreadable => "the bytes aren't an undamaged snapshot of this kind of key"
    }
  }
}

// Returns the bytes of the Snapshot that has these parts. Building one would copy every key.
pub fn encode<K: Key + Copy + Owned + KeyKind + Bytes<Anywhere>>(
  run: Run,
  keys: [LabeledKey<K>],
  take handles: Map<Handle, Label>,
) -> List<u8> {
  claim every saved: Snapshot<K> {
    if saved.kind == K.kind
        and saved.run == run
        and key_map.lists(keys, saved.keys)
        and identical(saved.handles, old handles) {
      saved.is_spelled_by(result)
    }
  }

  contents = Contents { kind: K.kind, run, keys: key_map.write(keys), handles }
  envelope.seal(format_version, contents.into_bytes())
}

// This frees the keys' bytes, so that the envelope isn't a third copy of them.
fn Contents.into_bytes(take self) -> List<u8> {
  claim bytes.spells(result, old self)

  var out = List<u8>()
  out.reserve(@kind.size + @keys.size + max_handle_size * @handles.size + max_framing_size)
  bytes.encode_to(self, edit out)
  out
}

pub fn Snapshot.decode<K: Key + Copy + Owned + KeyKind + Bytes<Anywhere>>(
  sealed: [u8],
) -> Snapshot<K> fails LoadError {
  claim if succeeds { result.is_sound() and result.kind == K.kind }
  claim envelope.is_intact(sealed) or fails :unreadable
  claim every saved: Snapshot<K> {
    if saved.is_spelled_by(sealed) and saved.is_sound() and saved.kind == K.kind {
      succeeds and result.is_like(saved)
    }
  }

  opened = envelope.open(sealed) else fail :unreadable
  if opened.version != format_version { fail :unknown_version(opened.version) }
  contents = bytes.try_decode<Contents>(opened.contents) else fail :unreadable
  if contents.kind != K.kind { fail :unreadable }
  keys = key_map.read<K>(contents.keys) else fail :unreadable
  snapshot = Snapshot { kind: contents.kind, run: contents.run, keys, handles: contents.handles }
  if not snapshot.has_sound_handles() { fail :unreadable }
  snapshot
}

// A handle from a later run could be issued again, and one without a group could come to lead to
// any.
fn Snapshot.has_sound_handles(self) -> Bool {
  claim result == @is_sound()

  labels = Set.of(@keys.values())
  @handles.all((handle, label) => handle.run <= @run and labels.has(label))
}

// Unlike `==`, this goes by the order of the entries too.
pub spec fn Snapshot.is_like(self, other: Snapshot<K>) -> Bool {
  @run == other.run
    and identical(@keys.entry_list(), other.keys.entry_list())
    and identical(@handles.entry_list(), other.handles.entry_list())
}

pub spec fn Snapshot.is_sound(self) -> Bool {
  every handle, label in @handles { handle.run <= @run and @keys.values().has(label) }
}

pub spec fn Snapshot.is_spelled_by<K: Key + Copy + Owned + Bytes<Anywhere>>(
  self,
  sealed: [u8],
) -> Bool {
  envelope.is_intact(sealed)
    and envelope.version_of(sealed) == format_version
    and any contents: Contents {
      bytes.spells(envelope.contents_of(sealed), contents)
        and key_map.spells(contents.keys, @keys)
        and contents.kind == @kind
        and contents.run == @run
        and identical(contents.handles, @handles)
    }
}
