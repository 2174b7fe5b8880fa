import exec { FakeExec, FakeStreams, Script, Scripts }
import system { FakeDisk, FakeEnv }
import unix

with Exec, Scripts = FakeExec.new(), Net = FakeStreams.new(), Env = FakeEnv.new()
with Fs, Disk, FileInfo, FileControl = FakeDisk.new()

test "a refusal has the kernel's errno, and isn't retried" {
  Exec.spawn.answer_next(:failed(:busy))
  FileInfo.take_cause.answer_next(unix.SystemError { number: 26 })
  expect launch("./job", "job", []) == :refused(26)
  expect Exec.spawn.calls.size == 1
}

test "a file in no known format isn't handed to a shell" {
  Exec.register("./job", Script { runnable: false })
  expect launch("./job", "job", []) == :refused(8)
  expect Exec.spawn.calls.size == 1
}

test "a launch that breaks isn't taken for a refusal" {
  Exec.spawn.answer_next(each(:timed_out, :malformed))
  expect launch("./job", "job", []) is :uncertain(_)
  expect Exec.spawn.calls.size == 1
}
