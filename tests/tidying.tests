// Vacant nodes are tidied by the calls that pass them, long before their group needs a rebuild.
import groups { Groups }
import ./shapes { merge_into_tall_tree, singletons }

const outsider = 8

// Returns a group in which the way from key 7 to the root is 7, 6, a vacant node, 0. Nothing else
// hangs from the vacant node, so a call frees it only if it shortens the whole way from 7.
fn with_vacancy_above_seven() -> Groups<Int> {
  var numbers = singletons(8)
  merge_into_tall_tree(edit numbers, 8)
  numbers.add(outsider)
  numbers.remove(5)
  numbers.remove(4)
  expect vacancies(numbers) == 1
  numbers
}

fn vacancies(numbers: Groups<Int>) -> Size? { numbers.group_of(0)?.vacant_nodes() }

test "a merge tidies the way from either key, even if they're already together" {
  var numbers = with_vacancy_above_seven()
  other = each(outsider, 1)
  if each(true, false) { numbers.merge(7, other) } else { numbers.merge(other, 7) }
  expect vacancies(numbers) == 0
}

test "a move tidies the way from either key, even if they're already together" {
  var numbers = with_vacancy_above_seven()
  other = each(outsider, 1)
  if each(true, false) { numbers.move(7, to: other) } else { numbers.move(other, to: 7) }
  expect vacancies(numbers) == 0
}

test "a key that's removed or split off tidies the way that it leaves" {
  var numbers = with_vacancy_above_seven()
  if each(true, false) { numbers.remove(7) } else { numbers.split_off(7) }
  expect vacancies(numbers) == 0
}

test "asking for a handle tidies the way from the key, even if the group has one" {
  var numbers = with_vacancy_above_seven()
  if each(true, false) { _ = numbers.handle_of(0) }
  _ = numbers.handle_of(7)
  expect vacancies(numbers) == 0
}

// So the tests above can't pass by a rebuild of the whole group.
test "a call leaves the vacant nodes that it doesn't pass" {
  var numbers = with_vacancy_above_seven()
  numbers.merge(3, outsider)
  numbers.remove(1)
  _ = numbers.handle_of(2)
  expect vacancies(numbers) == 1
}

// The last quarter of the keys hang from the root by one vacant node, which is the last that the
// way from the highest key passes.
test "a call tidies the whole way, however long it is" {
  height = each(3..=10)
  count = 1 << height
  var numbers = singletons(count)
  merge_into_tall_tree(edit numbers, count)
  for key in reverse count / 2..count / 2 + count / 4 { numbers.remove(key) }
  expect vacancies(numbers) == 1

  if each(true, false) { numbers.remove(count - 1) } else { _ = numbers.handle_of(count - 1) }
  expect vacancies(numbers) == 0
}
