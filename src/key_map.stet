// The bytes of a `Map<K, Label>`, exactly as `bytes.encode` gives them (`stet doc BYTES.binary`).
// That would need a Map with a copy of every key, so this writes them one at a time. std's laws say
// nothing of a Map's bytes that it didn't write, so this reads them too.
import bytes { Anywhere, Bytes }

// Stands for one group, within one snapshot.
pub type Label = u32

// A key that's borrowed from its collection, and the label of its group.
pub data LabeledKey<K: Owned> { key: read K, label: Label }

// std writes a number, a length or a count as one byte, followed by up to 4 more for a u32, or 8
// for an Int.
pub const max_label_size = 1 + 4
pub const max_number_size = 1 + 8

// A key takes at least a byte, and so does its label.
const min_entry_size = 1 + 1

// A header counts both keys and labels. A small count is added to the first of these. Any other
// follows in as few bytes as it needs, lowest first, and their number is added to the second.
const small_count_mark = 0x60
const large_count_mark = 0x77

pub fn write<K: Key + Copy + Owned + Bytes<Anywhere>>(entries: [LabeledKey<K>]) -> List<u8> {
  claim spells(result, entries)

  var out = header(entries.size)
  out.reserve(room_for(entries))
  for entry in entries {
    bytes.encode_to<K>(entry.key, edit out)
    bytes.encode_to(entry.label, edit out)
  }

  out
}

// Returns a size that the entries fit in. A list that grew as they were written could take three
// times that. A sum that's too large for an Int runs out of memory, as any near it does.
fn room_for<K: Key + Copy + Owned + Bytes<Anywhere>>(entries: [LabeledKey<K>]) -> Int {
  var room = 0, written = List<u8>()
  for entry in entries {
    written.clear()
    bytes.encode_to<K>(entry.key, edit written)
    room = room.saturating_add(written.size + max_label_size)
  }

  room
}

// Returns none unless the bytes are just a Map, with no key that appears twice.
pub fn read<K: Key + Copy + Owned + Bytes<Anywhere>>(written: [u8]) -> Map<K, Label>? {
  claim terminates
  claim never panics
  claim every saved: List<LabeledKey<K>> {
    if spells(written, saved) and has_no_repeats(saved) {
      result is some(keys) and lists(saved, keys)
    }
  }

  var at: Int = header_size(try written.first())
  count = try count_in(try written.slice(0, at))
  if written[..at] != header(count) { return none }

  var keys = Map<K, Label>()
  if count <= written.size / min_entry_size { keys.reserve(count) }  // Any larger one is forged.
  for i in 0..count {
    invariant every saved: List<LabeledKey<K>> {
      if spells(written, saved) and has_no_repeats(saved) {
        lists(saved[..i], keys)
          and 0 <= at <= written.size
          and written[at..] == entries_from(saved, i)
      }
    }

    (key, label) = try read_entry<K>(written, edit at)
    if keys.put(key, label) is not none { return none }
  }

  if at == written.size { keys } else { none }
}

fn read_entry<K: Key + Copy + Owned + Bytes<Anywhere>>(written: [u8], edit at: Int) -> (K, Label)? {
  claim every saved: List<LabeledKey<K>> {
    every i in 0..saved.size {
      if 0 <= old at <= written.size
          and written[old at..] == entries_from(saved, i)
          and bytes.fits(saved[i].key) {
        result == (saved[i].key, saved[i].label)
          and 0 <= at <= written.size
          and written[at..] == entries_from(saved, i + 1)
      }
    }
  }

  (try bytes.try_decode_at<K>(written, edit at), try bytes.try_decode_at<Label>(written, edit at))
}

fn header(count: Size) -> List<u8> {
  claim terminates
  claim never panics
  claim result.size > 0 and result.size == header_size(result[0]) and count_in(result) == count

  values = u64(2 * count)
  if small_count_mark + values <= large_count_mark { return [u8(small_count_mark + values)] }
  width = (64 - values.leading_zeros()).ceil_div(8)
  concat([[u8(large_count_mark + width)], values.le_bytes()[..width]])
}

fn header_size(first: u8) -> Size { 1 + max(0, Int(first) - large_count_mark) }

fn count_in(head: [u8]) -> Size? {
  if head is [only] { return Size.of((Int(only) - small_count_mark) / 2) }
  if not (1 < head.size <= max_number_size) { return none }
  var values: [u8; 8] = [0; 8]
  values[..head.size - 1].copy_from(head[1..])
  Size.of(values.load_le64(0) / 2)
}

// Whether the entries are this Map's, in its order.
pub spec fn lists<K: Key + Copy + Owned>(entries: [LabeledKey<K>], keys: Map<K, Label>) -> Bool {
  entries.size == keys.size and every i, entry in entries {
    entry.key == keys.key_at(i) and entry.label == keys.value_at(i)
  }
}

pub spec fn has_no_repeats<K: Key + Copy + Owned>(entries: [LabeledKey<K>]) -> Bool {
  every j in 0..entries.size {
    every i in 0..j { entries[i].key != entries[j].key }
  }
}

// Whether these are the bytes of a Map with these entries.
pub spec fn spells<K: Key + Copy + Owned + Bytes<Anywhere>>(
  written: [u8],
  entries: [LabeledKey<K>],
) -> Bool {
  written == header(entries.size) + entries_from(entries, 0)
    and every entry in entries { bytes.fits(entry.key) }
}

spec fn entries_from<K: Key + Copy + Owned + Bytes<Anywhere>>(
  entries: [LabeledKey<K>],
  at: Int,
) -> List<u8> {
  decreases entries.size - at

  if at < 0 or at >= entries.size { return [] }
  bytes.written(entries[at].key) + bytes.written(entries[at].label) + entries_from(entries, at + 1)
}
