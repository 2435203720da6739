test "what's sealed can be opened" (version: u32, contents: List<u8>) {
  sealed = seal(version, contents)
  envelope = try open(sealed)
  expect envelope.version == version and envelope.contents == contents
}

test "an envelope is refused if it's cut short, added to or has a byte changed" {
  sealed = seal(1, "contents")
  expect open(sealed + [0]) is none and open(sealed + sealed) is none
  for at in 0..sealed.size {
    expect open(sealed[..at]) is none
    for flip in 1..256 {
      var changed = copy sealed
      changed[at] ^= u8(flip)
      expect open(changed) is none
    }
  }
}

test "bytes that end in their own checksum still need the right size and first word" {
  var forged = seal(1, "contents")
  forged.truncate(forged.size - checksum_size)
  forged[each(0, header_size - 1)] += 1
  forged.put_be32(crc.crc32c(0, forged))
  expect open(forged) is none
}
