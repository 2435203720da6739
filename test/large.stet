// Takes a million keys through the shapes that would show a deep recursion or quadratic work.
import groups { Groups }

const key_count = 1 << 20

fn check(holds: Bool, rule: Str) {
  if not holds { panic("broken: {rule}") }
}

fn singletons() -> Groups<Int> {
  var numbers = Groups<Int>.new()
  for key in 0..key_count { numbers.add(key) }
  numbers
}

// The even keys are the tree's inner nodes, so removing them first leaves the most vacant nodes.
fn hollow_out_a_tall_tree() {
  var numbers = singletons(), half = 1
  while half < key_count {
    for first in 0..key_count by 2 * half { numbers.merge(first, first + half) }
    half *= 2
  }

  handle = numbers.handle_of(0)
  for parity in 0..2 {
    for key in parity..key_count by 2 {
      group = numbers.group(handle) else panic("the group ended early")
      check(group.size() == numbers.key_count(), "the rest stay together")
      check(group.oldest() == if parity == 0 { min(key, 1) } else { key }, "the oldest is right")
      check(group.vacant_nodes() <= group.size(), "vacant nodes don't outnumber members")
      numbers.remove(key)
    }
  }

  check(numbers.group(handle) is none and numbers.stored_nodes() <= 8, "nothing is left")
}

// Each key absorbs all the younger ones, which makes the heap and the handles' history one chain.
fn outlive_a_long_chain() {
  var numbers = singletons()
  handles = List.filled_by(key_count, key => numbers.handle_of(key))
  for key in reverse 1..key_count { numbers.merge(key - 1, key) }
  check(numbers.group_of(0)?.members() == List.filled_by(key_count, key => key), "all are listed")

  // A small population then comes and goes, while the million old handles are still held.
  for key in 1..key_count { numbers.remove(key) }
  for _ in 0..20_000 {
    for key in 1..20 { numbers.add(key) }
    for key in 1..20 { numbers.remove(key) }
  }

  check(handles.all(handle => numbers.current_handle(handle) == handles[0]), "old handles work")
  numbers.forget_old_handles()
  check(handles.count(handle => numbers.group(handle) is not none) == 1, "one handle is current")
}

fn main() {
  hollow_out_a_tall_tree()
  outlive_a_long_chain()
}
