type Percent = Int where 0 <= it <= 100

data Shop is Bytes { id: u16 }

type Pair = distinct (u8, Int?)
Pair is Bytes

test "text and whole numbers aren't read back to check them" {
  expect is_text_or_whole_number<Text> and is_text_or_whole_number<Percent>
  expect is_text_or_whole_number<Int> and is_text_or_whole_number<i128>
  expect is_text_or_whole_number<i8> and is_text_or_whole_number<u64>
  expect not is_text_or_whole_number<Shop> and not is_text_or_whole_number<Pair>
}
