import ./helpers { groups_of, listing }

test "groups are listed by the age of their oldest members" {
  var people = groups_of("ann bo, cy, di ed")
  expect listing(people) == "ann bo, cy, di ed" and people.group_count() == 3
  people.move("ann", to: "ed")
  expect listing(people) == "ann di ed, bo, cy"
  people.remove("ann")
  people.add("ann")
  expect listing(people) == "bo, cy, di ed, ann" and people.group_count() == 4
}

test "an emptied collection has no groups" {
  var people = groups_of("ann bo")
  for name in ["ann", "bo"] { people.remove(name) }
  expect people.groups().is_empty() and people.group_count() == 0
}

test "listing gives no group a handle" {
  var people = groups_of("ann, bo")
  handle = people.handle_of("bo")
  expect listing(people) == "ann, bo"
  people.merge("ann", "bo")
  expect people.handle_of("ann") == handle and people.old_handle_count() == 0
}

test "an old handle is counted until it's forgotten or its group ends" {
  var people = groups_of("ann, bo, cy")
  handles = ["ann", "bo", "cy"].map(name => people.handle_of(name))
  expect people.old_handle_count() == 0
  for name in ["bo", "cy"] { people.merge("ann", name) }
  expect people.old_handle_count() == 2
  people.forget_handle(handles[1])
  expect people.old_handle_count() == 1
  for name in ["ann", "bo", "cy"] { people.remove(name) }
  expect people.old_handle_count() == 0
}
