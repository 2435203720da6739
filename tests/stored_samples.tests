// Callers have stored snapshots and handle texts like these. Never change or remove one. A new
// version of either format adds its own.
import codec
import groups { Groups, Handle }
import ./accounts { AccountV1, AccountV3 }
import ./helpers { groups_of, listing, sample }

const text_keys_hex =
  "4752505300000001000000000000002c84503bcd5f076487f144546578746443353a300143353a31010551684262"
    + "6f0042637901426469004265640186867e23"

test "the first version's snapshot of text keys still loads" {
  saved = try codec.from_hex(text_keys_hex)
  expect Groups<Text>.load(saved, run: 5) fails :stale_run(5)
  people = Groups<Text>.load(saved, run: 6)
  expect listing(people) == "bo di, cy ed" and people.old_handle_count() == 1
  expect people.group(try Handle.read("5:1"))?.members() == ["cy", "ed"]
  expect people.current_handle(try Handle.read("5:1")) == Handle.read("5:0")
}

test "saving still writes the first version's snapshot of text keys" {
  expect codec.hex(sample().save()) == text_keys_hex
}

test "the first version's snapshot of whole numbers still loads" {
  saved = try codec.from_hex(
    "4752505300000001000000000000002784503bcd5f076487f143496e7462442d323a30012151661fffffffffffff"
      + "ff7f002001192c0100adda6296"
  )
  numbers = Groups<Int>.load(saved, run: -1)
  expect numbers.groups().map(group => group.members()) == [[Int.max_value(), 300].list(), [-1]]
  expect numbers.group(try Handle.read("-2:0"))?.members() == [-1]
}

test "shop 103, saved without `is_saved`, counts as version 1" {
  saved = try codec.from_hex(
    "4752505300000001000000000000002484503bcd5f076487f14c73686f70206163636f756e7460014b6282df30ee"
      + "484161186700fe0d06a3"
  )
  expect Groups<AccountV1>.load(saved, run: 2).groups()[0].oldest().shop == 103
  expect Groups<AccountV3>.load(saved, run: 2).groups()[0].oldest().shop == 1203
}

test "the first version's texts still lead to their groups" {
  var people = Groups<Text>.new(run: 1799366400)
  for name in ["ann", "bo"] {
    people.add(name)
    _ = people.handle_of(name)
  }

  expect people.group(try Handle.read("1799366400:0"))?.members() == ["ann"]
  expect people.group(try Handle.read("1799366400:1"))?.members() == ["bo"]
}

test "new handles have the first version's texts, after one restart and after two" {
  var first = groups_of("ann, bo, cy", run: 1)
  expect "{first.handle_of("ann")}" == "1:0" and "{first.handle_of("bo")}" == "1:1"

  var second = Groups<Text>.load(first.save(), run: 2)
  expect "{second.handle_of("cy")}" == "2:2"
  second.merge("cy", "ann")

  var third = Groups<Text>.load(second.save(), run: 3)
  expect "{try third.current_handle(try Handle.read("1:0"))}" == "2:2"
  expect third.old_handle_count() == 1
  third.add("di")
  expect "{third.handle_of("di")}" == "3:2"
}
