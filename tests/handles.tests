import groups { Groups, Handle, UnknownKey }
import ./helpers { groups_of }

test "a group's members share a handle, which can be a Map's key" {
  var people = groups_of("ann bo, cy"), labels = Map<Handle, Text>()
  labels[people.handle_of("ann")] = "pair"
  expect labels.get(people.handle_of("bo")) == "pair"
  expect labels.get(people.handle_of("cy")) is none
  expect people.handle_of("zed") fails UnknownKey {}
}

test "a handle stays with its group when all the first members have left" {
  var people = groups_of("ann bo cy, di, ed")
  handle = people.handle_of("ann")
  people.move("di", to: "ann")
  people.split_off("ann")
  people.move("bo", to: "ed")
  people.remove("cy")
  expect people.handle_of("di") == handle and (try people.group(handle)).members() == ["di"]
}

test "old handles lead to the group that absorbed them, however small it was" {
  var people = groups_of("ann bo cy, di ed, flo")
  handles = [people.handle_of("ann"), people.handle_of("di"), people.handle_of("flo")]
  people.merge("di", "ann")
  people.merge("flo", "di")
  expect people.handle_of("ann") == handles[2]
  for handle in handles {
    expect people.current_handle(handle) == handles[2] and people.group(handle)?.size() == 6
  }
}

test "a group with no handle inherits that of a group that it absorbs" {
  var people = groups_of("ann, bo")
  handle = people.handle_of("bo")
  people.merge("ann", "bo")
  expect people.handle_of("ann") == handle
}

test "the handles of an emptied group don't lead to one that reuses its nodes" {
  var people = groups_of("ann, bo")
  handles = [people.handle_of("ann"), people.handle_of("bo")]
  people.merge("ann", "bo")
  for name in ["ann", "bo"] { people.remove(name) }
  for name in ["ann", "bo"] {
    people.add(name)
    expect not handles.has(people.handle_of(name))
  }

  for handle in handles {
    expect people.group(handle) is none and people.current_handle(handle) is none
  }
}

test "a lone key keeps its group if it's split off, and ends it if it moves" {
  var people = groups_of("ann, bo")
  handle = people.handle_of("ann")
  people.split_off("ann")
  expect people.handle_of("ann") == handle
  people.move("ann", to: "bo")
  expect people.group(handle) is none
}

test "forgetting one old handle leaves the ones before and after it" {
  var people = groups_of("ann, bo, cy")
  [first, second, third] = [people.handle_of("ann"), people.handle_of("bo"), people.handle_of("cy")]
  people.merge("bo", "ann")
  people.merge("cy", "bo")
  expect people.forget_handle(second) and not people.forget_handle(second)
  expect not people.forget_handle(third)
  expect people.group(second) is none and people.current_handle(first) == third
}

test "forgetting all the old handles keeps the current ones" {
  var people = groups_of("ann, bo, cy")
  [kept, absorbed, apart] = [
    people.handle_of("ann"),
    people.handle_of("bo"),
    people.handle_of("cy"),
  ]
  people.merge("ann", "bo")
  people.forget_old_handles()
  expect people.group(absorbed) is none
  expect people.group(kept)?.size() == 2 and people.group(apart)?.size() == 1
}

test "a handle that's older than a copy follows its group in each collection" {
  var people = groups_of("ann, bo")
  handle = people.handle_of("bo")
  var draft = copy people
  draft.merge("ann", "bo")
  people.remove("bo")
  expect draft.group(handle)?.members() == ["ann", "bo"] and people.group(handle) is none
}

test "a handle leads nowhere in a collection with another run number" {
  var first = Groups<Text>.new(run: 1), second = Groups<Text>.new(run: 2)
  first.add("x")
  second.add("x")
  (in_first, in_second) = (first.handle_of("x"), second.handle_of("x"))
  expect in_first != in_second and "{in_first}" != "{in_second}"
  expect first.group(in_second) is none and second.group(in_first) is none
}

test "a new collection's run number is 0 unless it's given one" {
  var plain = Groups<Text>.new(), numbered = Groups<Text>.new(run: 0)
  plain.add("x")
  numbered.add("x")
  expect plain.handle_of("x") == numbered.handle_of("x")
}
