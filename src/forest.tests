// Returns one tree of 2^rank members, as tall as merges can make it. Its root is node 0, and each
// other node's parent is that node without its lowest bit: 7 hangs from 6, 6 from 4, and 4 from 0.
fn tall_tree(rank: Int) -> Forest {
  var forest = Forest.new()
  for _ in 0..1 << rank { _ = forest.add() }
  for level in 0..rank {
    half = 1 << level
    for first in 0..1 << rank by 2 * half { _ = forest.merge(u32(first), u32(first + half)) }
  }

  forest
}

test "merged trees share a root, and others don't" {
  var forest = tall_tree(2)
  outsider = forest.add()
  expect forest.find(u32(each(0..4))) == 0 and forest.member_count(0) == 4
  expect forest.find(outsider) == outsider
}

test "the taller tree keeps its root, even if it has fewer members" {
  var forest = tall_tree(3)
  for member in 0..7 { forest.vacate(u32(member), 0) }
  first = forest.add()
  second = forest.add()
  pair = forest.merge(first, second)
  expect forest.merge(pair, 0) == 0
}

test "a leaf's node is freed at once, and used again" {
  var forest = tall_tree(3)
  forest.vacate(7, 0)
  expect forest.member_count(0) == 7 and forest.vacant_count(0) == 0
  expect forest.add() == 7
}

test "a node stays vacant until the way through it has been shortened" {
  var forest = tall_tree(3)
  forest.vacate(6, 0)
  expect forest.vacant_count(0) == 1 and forest.find(7) == 0
  expect forest.find_and_tidy(7) == 0
  expect forest.vacant_count(0) == 0 and forest.free == [6]
}

test "the last member to leave frees the whole tree" {
  var forest = tall_tree(3)
  for member in 0..8 { forest.vacate(u32(member), 0) }
  expect forest.free.size == 8
}

test "a rebuild frees every vacant node but the root" {
  var forest = tall_tree(3)
  for member in [0, 2, 4, 6, 1] { forest.vacate(u32(member), 0) }
  expect forest.vacant_count(0) == 4 and forest.needs_rebuild(0)
  forest.rebuild(0, [3, 5, 7])
  expect forest.vacant_count(0) == 1 and forest.member_count(0) == 3
  expect forest.find(each(3, 5, 7)) == 0
}
