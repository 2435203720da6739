import groups { Groups }

// Returns the numbers below `count`, grouped by their remainder after dividing by three.
fn by_remainder(count: Int) -> Groups<Int> {
  var numbers = Groups<Int>.new()
  for number in 0..count {
    numbers.add(number)
    numbers.merge(number % 3, number)
  }

  numbers
}

test "storage shrinks with the population, and groups, ages and handles survive" {
  var numbers = by_remainder(3000)
  handles = [numbers.handle_of(0), numbers.handle_of(1), numbers.handle_of(2)]
  numbers.merge(1, 2)
  for number in 0..2994 {
    numbers.remove(number)
    expect numbers.stored_nodes() <= 4 * numbers.key_count() + 8
  }

  expect (try numbers.group(handles[0])).members() == [2994, 2997]
  expect (try numbers.group(handles[2])).members() == [2995, 2996, 2998, 2999]
  expect numbers.group(handles[2])?.oldest() == 2995 and numbers.handle_of(2999) == handles[1]
}

test "a steady turnover of keys needs no more storage" {
  var numbers = by_remainder(30)
  for number in 30..3000 {
    numbers.add(number)
    numbers.merge(number, number - 3)
    numbers.remove(number - 30)
  }

  expect numbers.key_count() == 30 and numbers.stored_nodes() <= 2 * 31
}

test "endless corrections need no more storage" {
  var numbers = by_remainder(30)
  for round in 0..3000 {
    numbers.move(round % 30, to: round * 7 % 29)
    numbers.split_off(round * 11 % 23)
    numbers.merge(round % 19, round % 17)
  }

  expect numbers.stored_nodes() <= 2 * 30
}
