// Storage could be kept small by rebuilding or shrinking on every call, and no answer would show
// it. These tests see that a call's average work hardly grows with the collection.
import groups { Groups, Handle }
import random
import ./meters { steps_of }
import ./shapes { groups_with_handles, merge_into_tall_tree, singletons }

// With 16 times the keys, logarithmic work for each grows by half, and linear work 16 times.
fn expect_logarithmic<E>(steps_for: fn(Int) -> Int fails E) fails E {
  (few, many) = (1 << 8, 1 << 12)
  expect steps_for(many) / many <= 2 * steps_for(few) / few
}

type Shape = large_absorbs_small | small_absorbs_large | equal_halves

fn merge_all(edit numbers: Groups<Int>, shape: Shape) {
  count = numbers.key_count()
  match shape {
    :large_absorbs_small => for key in 1..count { numbers.merge(key - 1, key) }
    :small_absorbs_large => for key in 1..count { numbers.merge(key, key - 1) }
    :equal_halves => merge_into_tall_tree(edit numbers, count)
  }
}

fn one_group(count: Int, shape: Shape) -> Groups<Int> {
  var numbers = singletons(count)
  merge_all(edit numbers, shape)
  numbers
}

test "merging stays cheap, even if every group has a handle" {
  shape = each(Shape.all)
  expect_logarithmic(count => {
    var numbers = groups_with_handles(count, group_size: 1)
    steps_of(() => merge_all(edit numbers, shape))
  })
}

test "reading stays cheap, although it shortens no path" {
  shape = each(Shape.all)
  expect_logarithmic(count => {
    numbers = one_group(count, shape)
    steps_of(() => for key in 0..count { expect numbers.group_of(key)?.oldest() == 0 })
  })
}

test "emptying a group stays cheap, with its rebuilds and compactions" {
  shape = each(Shape.all)
  stride = each(1, 2)  // With 2, a tall tree loses its inner nodes first.
  expect_logarithmic(count => {
    var numbers = one_group(count, shape)
    steps_of(
      () => for first in 0..stride {
        for key in first..count by stride { numbers.remove(key) }
      }
    )
  })
}

test "correcting every key stays cheap" {
  shape = each(Shape.all)
  expect_logarithmic(count => {
    var numbers = one_group(count, shape)
    steps_of(
      () => for key in 0..count {
        if key % 2 == 0 { numbers.split_off(key) } else { numbers.move(key, to: 0) }
      }
    )
  })
}

test "forgetting handles one by one stays cheap" {
  expect_logarithmic(count => {
    var numbers = singletons(count)
    handles = List.filled_by(count, key => numbers.handle_of(key))
    merge_all(edit numbers, :large_absorbs_small)
    steps_of(() => for handle in handles { numbers.forget_handle(handle) })
  })
}

test "forgetting the old handles after every merge stays cheap" {
  expect_logarithmic(count => {
    var numbers = groups_with_handles(count, group_size: 1)
    steps_of(
      () => for key in 0..count by 2 {
        numbers.merge(key, key + 1)
        numbers.forget_old_handles()
      }
    )
  })
}

test "ending groups that have handles stays cheap" {
  expect_logarithmic(count => {
    var numbers = groups_with_handles(count, group_size: 1)
    steps_of(() => for key in 0..count { numbers.remove(key) })
  })
}

test "clearing takes at most a tenth of the work of removing each key" {
  count = each(1 << 8, 1 << 12)
  group_size = each(1, 2, count)
  var numbers = groups_with_handles(count, group_size)
  var twin = copy numbers
  one_by_one = steps_of(() => for key in 0..count { twin.remove(key) })
  expect steps_of(() => { expect numbers.clear() == count }) <= one_by_one / 10
}

test "listing the groups stays cheap for each key" {
  group_size = each(1, 64)
  expect_logarithmic(count => {
    var numbers = singletons(count)
    for key in 0..count { numbers.merge(key, key % (count / group_size)) }
    steps_of(() => { expect numbers.groups().size == count / group_size })
  })
}

test "saving and loading stay cheap for each key and handle" {
  group_size = each(1, 64, 1 << 12)
  expect_logarithmic(count => {
    numbers = groups_with_handles(count, group_size)
    steps_of(() => {
      expect Groups<Int>.load(numbers.save(), run: 1).key_count() == count
    })
  })
}

// Every call that names a few keys or none, apart from `add`, which comes before each of these.
type Call =
  | remove
  | merge
  | move
  | split_off
  | handle_of
  | forget_handle
  | forget_old_handles
  | ask_about_keys
  | ask_about_handle
  | read_group
  | ask_for_counts

// The calls name this many keys, which are all negative.
const busy_keys = 8

fn make_random_call(edit numbers: Groups<Int>, edit handles: List<Handle>, edit rng: random.Rng) {
  (a, b) = (-1 - rng.below(busy_keys), -1 - rng.below(busy_keys))
  for key in [a, b] { numbers.add(key) }
  pick = rng.below(handles.size)
  match Call.all[rng.below(Call.all.size)] {
    :remove => { numbers.remove(a) }
    :merge => { numbers.merge(a, b) }
    :move => { numbers.move(a, to: b) }
    :split_off => { numbers.split_off(a) }
    :handle_of => handles[pick] = numbers.handle_of(a)
    :forget_handle => { numbers.forget_handle(handles[pick]) }
    :forget_old_handles => numbers.forget_old_handles()
    :ask_about_keys => {
      _ = (numbers.has(a), numbers.are_together(a, b), numbers.key_count(), numbers.stored_nodes())
    }
    :ask_about_handle => _ = (numbers.group(handles[pick]), numbers.current_handle(handles[pick]))
    :read_group => {
      group = numbers.group_of(a)
      _ = (group?.members(), group?.oldest(), group?.size(), group?.vacant_nodes())
    }
    :ask_for_counts => _ = (numbers.group_count(), numbers.old_handle_count())
  }
}

// The other keys are in groups of `group_size`, so that they hold current handles, old ones or
// both.
test "no call pays for the groups that it doesn't name" {
  group_size = each(1, 2, 64)
  expect_logarithmic(count => {
    var numbers = groups_with_handles(count, group_size), rng = random.new(1)
    numbers.add(-1)
    var handles = List.filled(busy_keys, numbers.handle_of(-1))
    steps_of(() => for _ in 0..count { make_random_call(edit numbers, edit handles, edit rng) })
  })
}
