// Takes a million keys through the shapes that would show a deep recursion or quadratic work.
import groups { Groups }
import tasks
import ../tests/shapes { merge_into_tall_tree, singletons }

const key_count = 1 << 20

fn check(holds: Bool, rule: Str) {
  if not holds { panic("broken: {rule}") }
}

// The even keys are the tree's inner nodes, so removing them first leaves the most vacant nodes.
fn hollow_out_a_tall_tree() {
  var numbers = singletons(key_count)
  merge_into_tall_tree(edit numbers, key_count)
  handle = numbers.handle_of(0)
  for parity in 0..2 {
    for key in parity..key_count by 2 {
      group = numbers.group(handle) else panic("the group ended early")
      check(group.size() == numbers.key_count(), "the rest stay together")
      check(group.oldest() == if parity == 0 { min(key, 1) } else { key }, "the oldest is right")
      check(group.vacant_nodes() <= group.size(), "vacant nodes don't outnumber members")
      numbers.remove(key)
    }
  }

  check(numbers.group(handle) is none and numbers.stored_nodes() <= 8, "nothing is left")
}

// Each key absorbs all the younger ones, which makes the heap and the handles' history one chain.
fn outlive_a_long_chain() {
  var numbers = singletons(key_count)
  handles = List.filled_by(key_count, key => numbers.handle_of(key))
  for key in reverse 1..key_count { numbers.merge(key - 1, key) }
  check(numbers.group_of(0)?.members() == List.filled_by(key_count, key => key), "all are listed")

  // A small population then comes and goes, while the million old handles are still held.
  for key in 1..key_count { numbers.remove(key) }
  for _ in 0..20_000 {
    for key in 1..20 { numbers.add(key) }
    for key in 1..20 { numbers.remove(key) }
  }

  check(handles.all(handle => numbers.current_handle(handle) == handles[0]), "old handles work")
  numbers.forget_old_handles()
  check(handles.count(handle => numbers.group(handle) is not none) == 1, "one handle is current")
}

// Each round uses up a serial number for the key's age, and another for its handle.
fn add_and_remove_five_million_times() {
  var numbers = Groups<Int>.new(run: 1)
  for _ in 0..5_000_000 {
    numbers.add(7)
    _ = numbers.handle_of(7)
    numbers.remove(7)
  }

  numbers.add(7)
  check("{numbers.handle_of(7)}" == "1:5000000", "each handle takes one serial number")
  check(numbers.stored_nodes() == 1, "the one node is reused")
}

fn clear_a_million() {
  var numbers = singletons(1_000_000)
  for key in 0..1_000_000 by 2 { numbers.merge(key, key + 1) }
  check(numbers.clear() == 1_000_000 and numbers.stored_nodes() == 0, "clearing leaves nothing")

  numbers.add(7)
  check(numbers.key_count() == 1, "only the new key is there")
  check(numbers.groups().map(group => group.members()) == [[7]], "the new key is alone")
}

fn save_what_is_left_of_a_million() {
  var numbers = Groups<Int>.new()
  for key in 0..1_000_000 {
    numbers.add(key)
    numbers.merge(0, key)
  }

  for key in 0..999_990 { numbers.remove(key) }
  saved = numbers.save()
  check(saved.size < 1000, "a snapshot follows the live keys")
  groups =
    Groups<Int>.load(saved, run: 1).groups().map(group => (group.members(), group.vacant_nodes()))
  check(groups == [(List.filled_by(10, at => 999_990 + at), 0)], "the last ten are loaded")
}

// A pair's second key has an old handle, and its first a current one.
fn restart_with_a_million_handles() {
  var numbers = singletons(key_count)
  handles = List.filled_by(key_count, key => numbers.handle_of(key))
  for key in 0..key_count by 2 { numbers.merge(key, key + 1) }

  loaded = Groups<Int>.load(numbers.save(), run: 1)
  check(loaded.group_count() == key_count / 2, "the groups are loaded")
  check(loaded.old_handle_count() == key_count / 2, "the old handles are loaded")
  for at, group in loaded.groups() {
    check(group.members() == [2 * at, 2 * at + 1], "the ages are loaded")
    check(loaded.current_handle(handles[2 * at + 1]) == handles[2 * at], "old handles work")
  }
}

// Hashing the oldest key once for each member would take hours.
fn restart_with_a_huge_oldest_key() {
  var people = Groups<Text>.new()
  for key in ["a".repeat(1 << 24), "0"] { people.add(key) }
  people.merge("a".repeat(1 << 24), "0")
  for key in 1..key_count {
    people.add("{key}")
    people.merge("0", "{key}")
  }

  loaded = Groups<Text>.load(people.save(), run: 1)
  check(loaded.group_of("0")?.size() == key_count + 1, "the group is loaded")
}

// The snapshot takes 480 MB.
fn restart_with_long_keys() {
  count = 500_000
  var people = Groups<Text>.new(run: 1)
  for key in 0..count { people.add("{key}".pad_end(1000)) }

  limits = tasks.Limits { memory: count * (2 * 1008 + 200) }
  loaded = Groups<Text>.load(tasks.isolated(limits: limits, () => people.save()), run: 2)
  check(loaded.key_count() == count and loaded.group_count() == count, "the long keys are loaded")
}

fn main() {
  hollow_out_a_tall_tree()
  outlive_a_long_chain()
  add_and_remove_five_million_times()
  clear_a_million()
  save_what_is_left_of_a_million()
  restart_with_a_million_handles()
  restart_with_a_huge_oldest_key()
  restart_with_long_keys()
}
