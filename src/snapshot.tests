test "the room that's made for a handle is what the longest takes" {
  longest = try Handle.read("-9223372036854775808:9223372036854775806")
  expect bytes.encode(longest).size + bytes.encode(Label.max_value()).size == max_handle_size
}

test "the room that's made for the framing is enough for the longest numbers" {
  empty = Contents { kind: "", run: 0, keys: [], handles: Map() }
  extra = bytes.encode(Int.min_value()).size - bytes.encode(0).size
  expect bytes.encode(empty).size + 4 * extra == max_framing_size
}
