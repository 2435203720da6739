import groups { LoadError, SaveError, UnknownKey }

test "an unknown key says what's wrong" { expect "{UnknownKey {}}" == "the key isn't in any group" }

test "each reason not to save says what's wrong" {
  expect "{SaveError.largest_run}"
    == "the run number is the largest there is, so a snapshot could never be loaded"
  expect "{SaveError.lossy_key}"
    == "a key wouldn't read back as itself, so a snapshot would lose it"
}

test "each reason not to load says what's wrong" {
  expect "{LoadError.stale_run(5)}"
    == "the run number has to be greater than the snapshot's, which is 5"
  expect "{LoadError.unknown_version(2)}" == "the snapshot's format has an unknown version, 2"
  expect "{LoadError.unreadable}" == "the bytes aren't an undamaged snapshot of this kind of key"
}
