import groups { Groups, UnknownKey }
import ./helpers { groups_of, listing }

test "clearing leaves no keys, groups or nodes" {
  var people = groups_of("ann bo, cy")
  expect people.clear() == 3
  expect people.key_count() == 0 and people.group_count() == 0 and people.stored_nodes() == 0
  expect people.groups().is_empty()
  expect not people.remove("ann")
  expect people.merge("ann", "bo") fails UnknownKey {}
}

test "clearing only counts the keys that are there" {
  var people = Groups<Text>.new()
  expect people.clear() == 0
  for name in ["a", "b"] { people.add(name) }
  people.remove("a")
  expect people.clear() == 1
  expect people.clear() == 0
}

test "keys that come back after clearing are alone, and have new ages" {
  var people = groups_of("a b c")
  people.clear()
  for name in ["c", "a"] { people.add(name) }
  expect not people.are_together("c", "a") and not people.has("b") and listing(people) == "c, a"
  people.merge("a", "c")
  expect listing(people) == "c a" and people.group_of("a")?.oldest() == "c"
}

test "clearing drops the old handles" {
  var people = groups_of("a, b")
  for name in ["a", "b"] { _ = people.handle_of(name) }
  people.merge("a", "b")
  expect people.old_handle_count() == 1
  expect people.clear() == 2 and people.old_handle_count() == 0
}

test "a handle from before clearing leads nowhere, even after a refill and a restart" {
  var people = groups_of("a, b, c")
  [current, absorbed, ended] = [people.handle_of("a"), people.handle_of("b"), people.handle_of("c")]
  people.merge("a", "b")
  people.remove("c")
  if each(false, true) { people = Groups<Text>.load(people.save(), run: 1) }

  for _ in 0..each(1, 2) { people.clear() }
  for name in ["a", "b", "c"] {
    people.add(name)
    handle = people.handle_of(name)
    expect people.group(handle)?.members() == [name]
  }

  loaded = Groups<Text>.load(people.save(), run: 2)
  for handle in [current, absorbed, ended] {
    expect people.group(handle) is none and loaded.group(handle) is none
  }
}

test "a cleared collection keeps its run number, and saves as a new one does" {
  var people = Groups<Text>.new(run: 5)
  people.add("x")
  people.clear()
  expect people.save() == Groups<Text>.new(run: 5).save()

  people.add("y")
  saved = people.save()
  expect Groups<Text>.load(saved, run: 5) fails :stale_run(5)
  expect listing(Groups<Text>.load(saved, run: 6)) == "y"
}

test "clearing leaves an earlier copy or snapshot alone" {
  var people = groups_of("a b")
  (earlier, saved) = (copy people, people.save())
  people.clear()
  var loaded = Groups<Text>.load(saved, run: 1)
  expect listing(people) == "" and listing(earlier) == "a b" and listing(loaded) == "a b"
  expect loaded.clear() == 2
}
