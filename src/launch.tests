import exec { FakeExec, FakeStreams, Script, Scripts }
import sockets { FakeSignals }
import system { FakeDisk, FakeEnv }
import unix { FakeTerminal }

with Exec, Scripts = FakeExec.new(), Net = FakeStreams.new(), Env = FakeEnv.new()
with Fs, Disk, FileInfo, FileControl = FakeDisk.new()
with Signals = FakeSignals.new(), Terminal = FakeTerminal.new()

test "a refusal has the kernel's errno, and isn't retried" {
  Exec.spawn.answer_next(:failed(:busy))
  FileInfo.take_cause.answer_next(unix.SystemError { number: 26 })
  expect launch("./job", "job", []) == :refused(26)
  expect Exec.spawn.calls.size == 1
}

test "a file in no known format isn't handed to a shell" {
  Exec.register("./job", Script { runnable: false })
  expect launch("./job", "job", []) == :refused(8)
  expect Exec.spawn.calls.size == 1
}

test "a launch that breaks isn't taken for a refusal" {
  Exec.spawn.answer_next(each(:timed_out, :malformed))
  expect launch("./job", "job", []) is :uncertain(_)
  expect Exec.spawn.calls.size == 1
}

test "a signal to the launcher is passed on to the command" {
  signal = each(relayed_signals)
  Terminal.attached = false
  Exec.register("./job", Script { steps: [:sleep(1h)] })
  Signals.after(1s, signal)
  expect launch("./job", "job", []) == :started(:killed(signal.number))
}

test "Ctrl-C at a terminal is left to the command" {
  Exec.register("./job", Script { code: 3, steps: [:sleep(1m)] })
  Signals.after(1s, :int)
  expect launch("./job", "job", []) == :started(:exited(3))
  expect Exec.signals == []
}
