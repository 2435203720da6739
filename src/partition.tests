// Returns one group of 2^rank members, whose root is node 0 and whose leaves are the odd nodes.
fn tall_group(rank: Int) -> Partition {
  var partition = Partition.new()
  for birth in 0..1 << rank { _ = partition.add(birth) }
  for level in 0..rank {
    half = 1 << level
    for first in 0..1 << rank by 2 * half { _ = partition.merge(u32(first), u32(first + half)) }
  }

  partition
}

test "a group is rebuilt by the removal that would leave more vacant nodes than members" {
  var partition = tall_group(4)
  for inner in 0..16 by 2 { partition.remove(u32(inner), 0) }
  expect partition.forest.member_count(0) == 8 and partition.forest.vacant_count(0) == 8

  partition.remove(1, 0)
  expect partition.forest.member_count(0) == 7 and partition.forest.vacant_count(0) == 1
  expect partition.rosters.members(0).sorted() == [3, 5, 7, 9, 11, 13, 15]
  expect partition.rosters.members(0).all(member => partition.forest.find(member) == 0)
  expect partition.rosters.oldest(0) == 3
}
