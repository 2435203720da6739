// `stored_nodes()` only counts the forest's slots. These tests count every byte on the heap.
import groups { Groups }
import ./meters { bytes_held, with_own_heap }

// A node takes about 120 bytes in all the tables. A key may have four, in lists that are half full.
const bytes_per_key = 1000

// For the spare nodes, and the smallest size of each table.
const spare_bytes = 2000

// This many keys leave even the smallest table far over the limit, if it keeps its room.
const peak = 4096

fn expect_within_limit<K: Key + Copy + Owned>(groups: Groups<K>, start: Int) {
  expect bytes_held() - start <= bytes_per_key * groups.key_count() + spare_bytes
}

test "the bytes held follow the population down, whichever keys leave first" {
  group_size = each(1, 3, peak)
  stride = each(1, 2049, peak - 1)  // Any odd stride visits every key.
  with_own_heap(() => {
    start = bytes_held()
    var numbers = Groups<Int>.new()
    for key in 0..peak {
      numbers.add(key)
      numbers.merge(key - key % group_size, key)
    }

    for at in 0..peak {
      expect numbers.remove(at * stride % peak)
      expect_within_limit(numbers, start)
    }
  })
}

test "the bytes held don't creep up while keys come and go, and are corrected" {
  with_own_heap(() => {
    start = bytes_held()
    var numbers = Groups<Int>.new()
    for key in 0..8 { numbers.add(key) }
    for key in 8..peak {
      numbers.add(key)
      numbers.merge(key, key - 3)
      numbers.move(key - 1, to: key - 5)
      numbers.split_off(key - 4)
      numbers.remove(key - 8)
      expect_within_limit(numbers, start)
    }
  })
}

test "a removed key's own bytes are freed at once, even if its node stays vacant" {
  with_own_heap(() => {
    start = bytes_held()
    var people = Groups<Text>.new()
    people.add("ann".repeat(10_000))
    people.add("bo")
    people.merge("ann".repeat(10_000), "bo")
    people.remove("ann".repeat(10_000))
    expect people.group_of("bo")?.vacant_nodes() == 1
    expect_within_limit(people, start)
  })
}
