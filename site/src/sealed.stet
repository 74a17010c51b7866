// A value as a line of text with a checksum. One that's cut short or altered isn't read at all,
// even if it's still good JSON.
import fnv
import json { Json }

pub fn write<T: Json>(value: T) -> Text {
  text = json.encode(value)
  "{fnv.hash_32(text)} {text}"
}

pub fn read<T: Json + Owned>(line: Str) -> T? {
  (checksum, some(text)) = line.cut(' ') else return none
  if checksum != "{fnv.hash_32(text)}" { return none }
  json.try_decode<T>(text)
}

test "a line reads back, unless it's cut anywhere or any digit is changed" {
  numbers: List<F64> = [1.3, 0.1 + 0.2, 250.0]
  line = write(numbers)
  expect read<List<F64>>(line) == numbers
  for at in 0..line.size {
    expect read<List<F64>>(line[..at]) is none
    altered = line[..at] + (if line[at] == '7' { "8" } else { "7" }) + line[at + 1..]
    expect read<List<F64>>(altered) is none
  }
}
