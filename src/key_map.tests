// Snapshots were first written and read by std, so it's the reference for both directions.
import format

fn expect_like_std<K: Key + Copy + Owned + Bytes<Anywhere>>(keys: Map<K, Label>) {
  written = write(List.filled_by(keys.size, at => LabeledKey {
    key: keys.key_at(at),
    label: keys.value_at(at),
  }))

  expect written == bytes.encode(keys)
  expect read<K>(written)?.entry_list() == keys.entry_list()
}

test "text and whole numbers have std's bytes" (
  texts: Map<Text, Label>,
  numbers: Map<Int, Label>,
  small: Map<u8, Label>,
  large: Map<i128, Label>,
) {
  expect_like_std(texts)
  expect_like_std(numbers)
  expect_like_std(small)
  expect_like_std(large)
}

data Shop { id: u16, tags: List<Text>, owner: Text? }

Shop is Bytes {
  is_saved = true
  version = 2
  fn upgrade(take old: ShopV1) -> Shop { Shop { id: old.id, tags: [], owner: none } }
}

data ShopV1 is Bytes { id: u16 }

type Place = shop(Shop) | street(Text, Int) | nowhere
Place is Bytes { is_saved = true }

type Pair = distinct (u8, Int?)
Pair is Bytes

test "records, cases and tuples have std's bytes" (
  shops: Map<Shop, Label>,
  places: Map<Place, Label>,
  pairs: Map<Pair, Label>,
) {
  expect_like_std(shops)
  expect_like_std(places)
  expect_like_std(pairs)
}

test "a header of each width is std's" {
  count = each(0, 1, 11, 12, 127, 128, 32_767, 32_768)
  expect_like_std(Map.of_pairs(List.filled_by(count, key => (key, Label(key)))))
}

// Maps this large are too slow to build.
test "the header of a huge Map is std's" {
  count = each((1 << 23) - 1, 1 << 23, (1 << 31) - 1, 1 << 31, (1 << 32) - 1)
  var expected = List<u8>(), out = bytes.Out.onto(edit expected)
  format.Writer.open_map(edit out, count)
  out.back(edit expected)
  expect header(count) == expected and count_in(expected) == count
}

test "bytes with any one changed or cut off are read as std reads them" {
  count = each(0, 2, 12)
  written = bytes.encode(Map.of_pairs(List.filled_by(count, key => ("{key}", Label(key)))))
  at = each(0..written.size)
  expect read<Text>(written[..at]) is none and read<Text>(written + [0]) is none
  for byte in 0..256 {
    var changed = copy written
    changed[at] = u8(byte)
    expect read<Text>(changed)?.entry_list()
      == bytes.try_decode<Map<Text, Label>>(changed)?.entry_list()
  }
}
