import system { FakeDisk }
import ./fixtures { put }

with Fs, Disk, FileInfo, FileControl = FakeDisk.new()

test "if the system won't say who writes a file, only a lone file is blamed" {
  put("a", "")
  put("b", "")
  for _ in 0..3 { FileInfo.has_writer_in.answer_next(:unknown) }
  expect find_written(["./a"]) == "./a"
  expect find_written(["./a", "./b"]) is none
}
