import groups { UnknownKey }
import ./helpers { group_with, groups_of }

test "a move takes one key, which keeps its age" {
  var people = groups_of("ann bo cy, di ed")
  expect people.move("ann", to: "ed")
  expect group_with(people, "bo") == "bo cy" and group_with(people, "di") == "ann di ed"
  expect people.group_of("bo")?.oldest() == "bo" and people.group_of("di")?.oldest() == "ann"
}

test "a key that's split off is alone, and keeps its age" {
  var people = groups_of("ann bo cy")
  expect people.split_off("ann")
  expect group_with(people, "ann") == "ann" and group_with(people, "bo") == "bo cy"
  people.merge("cy", "ann")
  expect group_with(people, "cy") == "ann bo cy"
}

test "a correction that's already true changes nothing" {
  var people = groups_of("ann bo, cy")
  expect not people.move("ann", to: "bo") and not people.move("cy", to: "cy")
  expect not people.split_off("cy")
  expect group_with(people, "ann") == "ann bo" and group_with(people, "cy") == "cy"
}

test "a correction that names an unknown key fails, and changes nothing" {
  var people = groups_of("ann bo")
  expect people.move("ann", to: "zed") fails UnknownKey {}
  expect people.move("zed", to: "ann") fails UnknownKey {}
  expect people.split_off("zed") fails UnknownKey {}
  expect group_with(people, "ann") == "ann bo" and people.key_count() == 2
}
