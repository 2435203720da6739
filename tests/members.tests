import groups { UnknownKey }
import ./helpers { group_with, groups_of }

test "a new key is alone in its group" {
  var people = groups_of("ann")
  expect people.add("bo") and people.key_count() == 2
  expect group_with(people, "bo") == "bo"
  expect people.are_together("bo", "bo") and not people.are_together("ann", "bo")
}

test "adding a key again keeps its group and its age" {
  var people = groups_of("ann bo")
  expect not people.add("ann")
  expect group_with(people, "ann") == "ann bo"
}

test "a merge joins two whole groups, and no others" {
  var people = groups_of("ann bo, cy di, ed")
  expect people.merge("di", "bo") and not people.merge("ann", "cy")
  group = try people.group_of("cy")
  expect group.size() == 4 and group.oldest() == "ann"
  expect group.members() == ["ann", "bo", "cy", "di"] and group_with(people, "ed") == "ed"
}

test "removing the key that joined two others leaves them together" {
  var people = groups_of("ann, bo, cy")
  people.merge("ann", "bo")
  people.merge("ann", "cy")
  expect people.remove("ann") and not people.has("ann")
  expect people.are_together("bo", "cy") and people.group_of("cy")?.oldest() == "bo"
}

test "a key that comes back is alone, and is the youngest" {
  var people = groups_of("ann bo")
  people.remove("ann")
  people.add("ann")
  expect people.merge("ann", "bo")
  expect group_with(people, "ann") == "bo ann"
}

test "an unknown key has no group, and can't be merged" {
  var people = groups_of("ann")
  expect people.group_of("zed") is none and not people.are_together("zed", "zed")
  expect not people.remove("zed")
  expect people.merge("ann", "zed") fails UnknownKey {}
  expect people.merge("zed", "ann") fails UnknownKey {}
  expect people.key_count() == 1
}
