import system

expect split("") == []
expect split("\0") == [""]
expect split("a\nb\0\0c") == ["a\nb", "", "c"]
expect split("a\0b\0") == ["a", "b"]

test "any arguments come back from a file byte for byte" (drawn: List<List<u8>>) {
  words = drawn.map(word => word.filter(byte => byte != 0))
  contents = words.flat_map(word => word + [0])
  expect split(contents).map(word => system.raw_name_bytes(word)) == words
}

const small = Limits { each_bytes: 5, total_bytes: 40 }

expect check_sizes(["x", "abcd"], 17, small) is none

expect check_sizes(["x", "abcd", ""], 18, small)
  == Obstacle { culprit: "abcd", problem: :arguments_too_large(1, 50, 40) }

expect check_sizes(["x", "a", "abcde"], 30, small)
  == Obstacle { culprit: "abcde", problem: :argument_too_long(2, 5, 4) }

// A byte that isn't UTF-8 counts as one, though its escape has four.
expect check_sizes(["x", system.decode_file_name([0xff, 0xff])], 0, small) is none
