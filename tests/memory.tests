// `stored_nodes()` only counts the forest's slots. These tests count every byte on the heap.
import bytes { Anywhere, Bytes }
import groups { Groups, Handle, KeyKind }
import tasks
import ./meters { bytes_held, with_own_heap }
import ./shapes { singletons }

// A node takes about 120 bytes in all the tables. A key may have four, in lists that are half full.
const bytes_per_key = 1000

// A current handle takes about 300 bytes, and its tables may be half full, and half dropped.
const bytes_per_handle = 1200

// For the spare nodes, and the smallest size of each table.
const spare_bytes = 2000

// This many keys leave even the smallest table far over the limit, if it keeps its room.
const peak = 4096

fn expect_within_limit<K: Key + Copy + Owned>(groups: Groups<K>, start: Int) {
  expect bytes_held() - start <= bytes_per_key * groups.key_count() + spare_bytes
}

test "the bytes held follow the population down, whichever keys leave first" {
  group_size = each(1, 3, peak)
  stride = each(1, 2049, peak - 1)  // Any odd stride visits every key.
  with_own_heap(() => {
    start = bytes_held()
    var numbers = Groups<Int>.new()
    for key in 0..peak {
      numbers.add(key)
      numbers.merge(key - key % group_size, key)
    }

    for at in 0..peak {
      expect numbers.remove(at * stride % peak)
      expect_within_limit(numbers, start)
    }
  })
}

test "the bytes held don't creep up while keys come and go, and are corrected" {
  with_own_heap(() => {
    start = bytes_held()
    var numbers = singletons(8)
    for key in 8..peak {
      numbers.add(key)
      numbers.merge(key, key - 3)
      numbers.move(key - 1, to: key - 5)
      numbers.split_off(key - 4)
      numbers.remove(key - 8)
      expect_within_limit(numbers, start)
    }
  })
}

test "a removed key's own bytes are freed at once, even if its node stays vacant" {
  with_own_heap(() => {
    start = bytes_held()
    var people = Groups<Text>.new()
    people.add("ann".repeat(10_000))
    people.add("bo")
    people.merge("ann".repeat(10_000), "bo")
    people.remove("ann".repeat(10_000))
    expect people.group_of("bo")?.vacant_nodes() == 1
    expect_within_limit(people, start)
  })
}

// Returns room for a test's own copies of the handles, so that they don't count as the package's.
fn empty_handle_list() -> List<Handle> {
  var handles = List<Handle>()
  handles.reserve(peak)
  handles
}

// Gives each of the keys below `peak` a handle, and then has key 0 absorb all the others.
fn absorb_with_handles(edit numbers: Groups<Int>, edit handles: List<Handle>) {
  for key in 0..peak { handles.push(numbers.handle_of(key)) }
  for key in 1..peak { numbers.merge(0, key) }
}

// The keys all stay, so whatever is held beyond `start` is for handles.
test "forgetting old handles gives their bytes back" {
  is_one_by_one = each(true, false)
  with_own_heap(() => {
    var numbers = singletons(peak), handles = empty_handle_list()
    start = bytes_held()
    absorb_with_handles(edit numbers, edit handles)
    if is_one_by_one {
      for left in reverse 1..peak {
        expect numbers.forget_handle(handles[left])
        expect bytes_held() - start <= bytes_per_handle * left + spare_bytes
      }
    } else {
      numbers.forget_old_handles()
    }

    expect bytes_held() - start <= bytes_per_handle + spare_bytes
    expect numbers.group(handles[0])?.size() == peak and numbers.group(handles[1]) is none
  })
}

test "a group that ends gives back the bytes of all its handles, while other groups keep theirs" {
  is_ended_by_move = each(true, false)
  with_own_heap(() => {
    var handles = empty_handle_list()
    start = bytes_held()
    var numbers = singletons(peak)
    absorb_with_handles(edit numbers, edit handles)
    numbers.add(-1)
    survivor = numbers.handle_of(-1)
    for key in 1..peak { numbers.remove(key) }
    if is_ended_by_move { numbers.move(0, to: -1) } else { numbers.remove(0) }

    expect bytes_held() - start
      <= bytes_per_key * numbers.key_count() + bytes_per_handle + spare_bytes
    expect numbers.group(handles[0]) is none and numbers.group(survivor) is not none
  })
}

test "the bytes held follow the population down when every group has a handle" {
  with_own_heap(() => {
    start = bytes_held()
    var numbers = singletons(peak)
    for key in 0..peak { _ = numbers.handle_of(key) }
    for key in 0..peak {
      numbers.remove(key)
      expect bytes_held() - start
        <= (bytes_per_key + bytes_per_handle) * numbers.key_count() + spare_bytes
    }
  })
}

test "a cleared collection holds no more bytes than a new one" {
  with_own_heap(() => {
    var numbers = Groups<Int>.new(), handles = empty_handle_list()
    start = bytes_held()
    for key in 0..peak { numbers.add(key) }
    absorb_with_handles(edit numbers, edit handles)
    numbers.clear()
    expect bytes_held() == start and numbers.group(handles[0]) is none
  })
}

test "a group can absorb others forever, if its caller forgets their handles" {
  with_own_heap(() => {
    start = bytes_held()
    var numbers = Groups<Int>.new()
    numbers.add(0)
    _ = numbers.handle_of(0)
    for key in 1..peak {
      numbers.add(key)
      absorbed = numbers.handle_of(key)
      numbers.merge(0, key)
      numbers.remove(key)
      expect numbers.forget_handle(absorbed)
      expect bytes_held() - start <= bytes_per_key + bytes_per_handle + spare_bytes
    }
  })
}

test "a loaded collection's bytes follow its population down" {
  var numbers = singletons(peak), handles = empty_handle_list()
  absorb_with_handles(edit numbers, edit handles)
  saved = numbers.save()
  with_own_heap(() => {
    start = bytes_held()
    var loaded = Groups<Int>.load(saved, run: 1)
    expect bytes_held() - start <= (bytes_per_key + bytes_per_handle) * peak
    loaded.forget_old_handles()
    for key in 0..peak {
      loaded.remove(key)
      expect bytes_held() - start
        <= bytes_per_key * loaded.key_count() + bytes_per_handle + spare_bytes
    }
  })
}

// Short keys and handles make a snapshot as dense as it can be. The limit is on the peak.
test "loading takes memory in proportion to the snapshot's length" {
  count = each(1, 100, peak + 1)
  has_handles = each(true, false)
  var numbers = Groups<Int>.new()
  for key in 0..count {
    numbers.add(key)
    if has_handles { _ = numbers.handle_of(key) } else { numbers.merge(0, key) }
  }

  saved = numbers.save()
  limits = tasks.Limits { memory: 100 * saved.size + 20_000 }
  expect tasks.isolated(limits: limits, () => Groups<Int>.load(saved, run: 1).key_count()) == count
}

// Saving may take twice the snapshot's size, and 200 bytes for each key and handle. The limit is on
// the peak, and counts the snapshot.
fn expect_saved_within_limit<K: Key + Copy + Owned + KeyKind + Bytes<Anywhere>>(
  groups: Groups<K>,
  handle_count: Int,
) {
  size = groups.save().size
  twice = 2 * (size + 4096)  // An allocation may be rounded up to whole pages.
  limits = tasks.Limits { memory: twice + 200 * (groups.key_count() + handle_count) + spare_bytes }
  expect tasks.isolated(limits: limits, () => groups.save().size) == size
}

test "long keys are saved in twice the snapshot's size" {
  var people = Groups<Text>.new()
  for key in 0..500 { people.add("{key}".pad_end(1000)) }
  expect_saved_within_limit(people, handle_count: 0)
}

// The counts and lengths lie on both sides of where a table grows, or an allocation is rounded up.
test "text keys of any length are saved in twice the snapshot's size" {
  (count, length) = each(
    (0, 0),
    (1, 300_000),
    (3, 70_000),
    (65, 4097),
    (257, 2049),
    (513, 1025),
    (1023, 129),
    (1025, 17),
    (peak + 1, 0),
  )
  has_handles = each(true, false)
  is_one_group = each(true, false)
  var people = Groups<Text>.new(run: Int.min_value())
  for at in 0..count {
    key = "{at}".pad_end(length)
    people.add(key)
    if has_handles { _ = people.handle_of(key) }
    if is_one_group { people.merge(key, "0".pad_end(length)) }
  }

  expect_saved_within_limit(people, handle_count: if has_handles { count } else { 0 })
}

test "text keys of mixed lengths are saved in twice the snapshot's size" (lengths: List<u16>) {
  var people = Groups<Text>.new()
  for length in lengths { people.add("a".repeat(length)) }
  expect_saved_within_limit(people, handle_count: 0)
}

test "whole numbers are saved in twice the snapshot's size, however many old handles they have" {
  (count, old_count) = each((peak + 1, 0), (2, peak + 1))
  var numbers = Groups<i128>.new(run: each(0, Int.min_value()))
  first: i128 = each(0, i128.min_value())
  for at in 0..count { numbers.add(first + at) }
  for _ in 0..old_count {
    numbers.split_off(first + 1)
    _ = numbers.handle_of(first + 1)
    numbers.merge(first + 1, first)
  }

  expect_saved_within_limit(numbers, handle_count: numbers.old_handle_count() + 1)
}
