import system { FakeDisk }
import ./fixtures { put }

with Fs, Disk, FileInfo, FileControl = FakeDisk.new()

test "if the system won't say who writes a file, only a lone file is blamed" {
  put("a", "")
  put("b", "")
  for _ in 0..4 { FileInfo.has_writer_in.answer_next(:unknown) }
  lone = Trace { path: "./a", files: ["./a"] }
  expect find_written(lone, is_tried: true) == "./a"
  expect find_written(lone, is_tried: false) is none
  expect find_written(Trace { ..lone, files: ["./a", "./b"] }, is_tried: true) is none
}
