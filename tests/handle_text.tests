import groups { Groups, Handle }

test "a handle reads back from its text, whatever its run number" (run: Int) {
  var numbers = Groups<Int>.new(run)
  for key in 0..12 {
    numbers.add(key)
    handle = numbers.handle_of(key)
    expect Handle.read("{handle}") == handle
  }
}

test "the longest text has 40 characters" {
  text = "-9223372036854775808:9223372036854775806"
  expect "{try Handle.read(text)}" == text and text.size == 40
}

test "text that no handle could have is refused" {
  expect Handle.read(each("", "not a handle", "1", "1:", ":1", "1:2:3", "1:é")) is none
  expect Handle.read(each("1:-1", "1:9223372036854775807", "9223372036854775808:1")) is none
}

test "a second spelling of a handle is refused" {
  expect Handle.read(each("+1:2", "1:+2", "01:2", "1:02", "-0:2", "1:-0", " 1:2", "1:2\n")) is none
}
