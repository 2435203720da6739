// Collections of whole numbers for the tests to start from. This isn't a .tests file, so that
// test/large.stet can import it too.
import groups { Groups }

// Returns the keys below `count`, each in a group of its own.
pub fn singletons(count: Int) -> Groups<Int> {
  var numbers = Groups<Int>.new()
  for key in 0..count { numbers.add(key) }
  numbers
}

// Returns the keys below `count`, in groups of `group_size` neighbors. Each group has a current
// handle, and an old one for every member but its first.
pub fn groups_with_handles(count: Int, group_size: Int) -> Groups<Int> {
  var numbers = singletons(count)
  for key in 0..count {
    _ = numbers.handle_of(key)
    numbers.merge(key - key % group_size, key)
  }

  numbers
}

// Joins the lone keys below `count`, which is a power of two, into the tallest tree that they can
// make. Each hangs from itself without its lowest bit, so the root is 0 and the leaves are odd.
pub fn merge_into_tall_tree(edit numbers: Groups<Int>, count: Int) {
  var half = 1
  while half < count {
    for first in 0..count by 2 * half { numbers.merge(first, first + half) }
    half *= 2
  }
}
