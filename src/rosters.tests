// Returns one roster, whose root is node 0.
fn roster_of(births: [Birth]) -> Rosters {
  var rosters = Rosters.new()
  for member, birth in births {
    rosters.add(u32(member), birth)
    if member > 0 { rosters.merge(0, u32(member)) }
  }

  rosters
}

test "taking out the oldest again and again goes through the members by age" (births: List<Birth>) {
  var rosters = roster_of(births)
  for birth in births.sorted() {
    oldest = rosters.oldest(0)
    expect rosters.birth(oldest) == birth
    rosters.remove(oldest, 0)
  }
}

test "any three members can leave, in any order" {
  births = [4, 0, 6, 2, 5, 1, 3]
  var rosters = roster_of(births), staying = List.filled_by(births.size, member => u32(member))
  for pick in [each(0..7), each(0..6), each(0..5)] {
    rosters.remove(staying.remove(pick), 0)
    expect rosters.members(0).sorted() == staying
    expect staying.min_by(member => births[member]) == rosters.oldest(0)
  }
}

test "a node that's used again brings none of its old neighbors along" {
  var rosters = roster_of([0, 1, 2, 3])
  member = u32(each(1..4))
  rosters.remove(member, 0)
  rosters.add(member, 9)
  expect rosters.members(member) == [member] and rosters.members(0).size == 3
}
