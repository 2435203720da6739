import bytes { Anywhere, Bytes }
import groups { Groups, KeyKind }

fn saved_group<K: Key + Copy + Owned + KeyKind + Bytes<Anywhere>>(keys: [K]) -> List<u8> {
  var groups = Groups<K>.new()
  for key in keys {
    groups.add(key)
    groups.merge(key, keys[0])
  }

  groups.save()
}

fn expect_kept<K: Key + Copy + Owned + KeyKind + Bytes<Anywhere>>(keys: [K]) {
  loaded = Groups<K>.load(saved_group(keys), run: 1)
  expect loaded.group_count() == 1 and loaded.groups()[0].members() == keys
}

test "any text comes back exactly, in the order that it was added" {
  expect_kept<Text>(["", "a,b", "say \"hi\"\nagain", "é✓"])
}

test "whole numbers of every size come back exactly" {
  expect_kept<Int>([Int.min_value(), Int.max_value(), 0, -1])
  expect_kept<i8>([127, -128])
  expect_kept<i16>([32_767, -32_768])
  expect_kept<i32>([i32.max_value(), i32.min_value()])
  expect_kept<i128>([i128.max_value(), i128.min_value(), 0])
  expect_kept<u8>([255, 0])
  expect_kept<u16>([65_535, 0])
  expect_kept<u32>([u32.max_value(), 0])
  expect_kept<u64>([u64.max_value(), 0])
}

data Account { shop: Int, name: Text }
Account is Bytes { is_saved = true }
Account is KeyKind { kind = "shop account" }

type OrderId = distinct Int
OrderId is Bytes { is_saved = true }
OrderId is KeyKind { kind = "order id" }

test "a caller's own kinds of key can be saved" {
  expect_kept([Account { shop: 2, name: "ann" }, Account { shop: 1, name: "ann" }])
  expect_kept([OrderId(7), OrderId(3)])
}

test "another kind of key is refused, even if it's written alike or there are no keys" {
  expect Groups<OrderId>.load(saved_group<Int>([7]), run: 1) fails :unreadable
  expect Groups<Int>.load(saved_group<u32>([7]), run: 1) fails :unreadable
  expect Groups<Int>.load(saved_group<Text>([]), run: 1) fails :unreadable
}

type Percent = Int where 0 <= it <= 100

test "a key that's out of its type's range is refused" {
  expect_kept<Percent>([100, 0])
  expect Groups<Percent>.load(saved_group<Int>([101]), run: 1) fails :unreadable
}

data Unsavable { id: Int }

test "keys that can't be saved work with the other calls" {
  var things = Groups<Unsavable>.new(run: 3)
  for id in 0..2 { things.add(Unsavable { id }) }
  things.merge(Unsavable { id: 1 }, Unsavable { id: 0 })
  expect "{things.handle_of(Unsavable { id: 0 })}" == "3:0"
  expect things.groups().map(group => group.oldest()) == [Unsavable { id: 0 }]
  expect things.clear() == 2 and things.key_count() == 0
}
