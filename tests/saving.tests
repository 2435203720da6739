import groups { Groups, Handle }
import ./helpers { groups_of, listing, sample }

test "groups, ages and handles outlast a restart" {
  var loaded = Groups<Text>.load(sample().save(), run: 6)
  expect loaded.key_count() == 4 and loaded.group_count() == 2 and loaded.old_handle_count() == 1
  expect listing(loaded) == "bo di, cy ed"
  (current, absorbed) = (try Handle.read("5:0"), try Handle.read("5:1"))
  for handle in [current, absorbed] {
    expect loaded.group(handle)?.members() == ["cy", "ed"]
    expect loaded.current_handle(handle) == current
  }

  loaded.add("ann")
  loaded.merge("bo", "cy")
  loaded.merge("bo", "ann")
  expect listing(loaded) == "bo cy di ed ann" and loaded.handle_of("bo") == current
}

test "a handle that's newer than the snapshot leads nowhere" {
  var people = groups_of("cy, di")
  saved = people.save()
  lost = people.handle_of("cy")

  var first = Groups<Text>.load(saved, run: 1)
  lost_again = first.handle_of("di")
  _ = first.handle_of("cy")
  expect first.group(lost) is none and first.group(lost_again)?.members() == ["di"]

  var second = Groups<Text>.load(saved, run: 2)
  for name in ["cy", "di"] { _ = second.handle_of(name) }
  expect second.group(lost) is none and second.group(lost_again) is none
}

test "a handle that was dead at the save stays dead" {
  var people = groups_of("a, b, c")
  [kept, forgotten, ended] = [people.handle_of("a"), people.handle_of("b"), people.handle_of("c")]
  people.merge("a", "b")
  people.forget_handle(forgotten)
  people.remove("c")

  var loaded = Groups<Text>.load(people.save(), run: 1)
  loaded.add("c")
  _ = loaded.handle_of("c")
  expect loaded.group(kept)?.members() == ["a", "b"] and loaded.old_handle_count() == 0
  expect loaded.group(forgotten) is none and loaded.group(ended) is none
}

test "a handle that died after the save works again" {
  var people = groups_of("ann")
  handle = people.handle_of("ann")
  saved = people.save()
  people.remove("ann")
  loaded = Groups<Text>.load(saved, run: 1)
  expect people.group(handle) is none and loaded.group(handle)?.members() == ["ann"]
}

test "a run number has to be greater than the saved collection's" {
  saved = Groups<Text>.new(run: 5).save()
  for run in [Int.min_value(), 4, 5] { expect Groups<Text>.load(saved, run) fails :stale_run(5) }
  loaded = Groups<Text>.load(saved, run: 6)
  expect loaded.key_count() == 0 and loaded.group_count() == 0 and loaded.groups().is_empty()

  expect Groups<Text>.load(loaded.save(), run: 6) fails :stale_run(6)
  expect Groups<Text>.load(loaded.save(), run: 7).key_count() == 0
}

test "a snapshot holds nothing of a removed key" {
  var people = groups_of("ann bo, cy, di ed flo")
  for name in ["ann", "cy", "ed"] { people.remove(name) }
  expect people.save() == groups_of("bo, di flo").save()
}

test "a collection with the largest run number works, but can't be saved" {
  var people = Groups<Text>.new(run: Int.max_value() - 1)
  people.add("ann")
  var loaded = Groups<Text>.load(people.save(), run: Int.max_value())
  expect loaded.add("bo")
  expect loaded.save() fails :largest_run
  expect listing(loaded) == "ann, bo"
}
