import system { FakeDisk, FakeEnv }
import unix { FakeProcess }
import ./fixtures { elf_file, link, put }

with Fs, Disk, FileInfo, FileControl = FakeDisk.new(), Process = FakeProcess.new()
with Env = FakeEnv.new()

test "the chain goes through an interpreter's links to the file at fault" {
  put("job", "#!/here/sh -e\n")
  put("dash", "", 0o644)
  link("sh", "dash")
  [first, second, :obstacle(last)] = trace("./job").steps else panic("expected three steps")
  expect first == :script("./job", Shebang { interpreter: "/here/sh", argument: "-e" })
  expect second == :link("/here/sh", "dash")
  expect last is Obstacle { culprit: "/here/dash", problem: :not_executable(_) }
}

test "a carriage return is blamed only if it's in the name that's missing" {
  put("bin/sh", "")
  put("first", "#!bin/sh\r\n")
  put("second", "#!gone/sh\r\n")
  expect trace("./first").obstacles()
    == [Obstacle { culprit: "./first", problem: :carriage_return("bin/sh\r", true) }]
  expect trace("./second").obstacles()
    == [Obstacle { culprit: "gone/sh\r", problem: :missing_interpreter("./second", false, none) }]
}

test "a loop of interpreters is found under any name" {
  put("a", "#!b\n")
  put("b", "#!/here/c\n")
  link("c", "a")
  expect trace("./a").obstacles()
    == [Obstacle { culprit: "./b", problem: :interpreter_loop("/here/a") }]
}

test "a file that can't be read isn't guessed at" {
  put("job", "#!gone\n", 0o111)
  expect trace("./job").obstacles() is [Obstacle { culprit: "./job", problem: :unexamined(_) }]
}

test "the trace stops at another machine's program, unless the kernel may run it anyway" {
  put("arm", elf_file(183, "/lib/ld.so"))
  put("x86", elf_file(3, "/lib/ld.so", is_64_bit: false))
  Process.uname.answer_next(:ok("x86_64"))
  expect trace("./arm").obstacles().map(found => found.problem) == [:wrong_machine(183, :x86_64)]
  Process.uname.answer_next(:ok("x86_64"))
  expect trace("./x86").obstacles().map(found => found.problem)
    == [:wrong_machine(3, :x86_64), :missing_loader("./x86")]
}

test "a loader has to be for the program's machine" {
  put("app", elf_file(62, "ld"))
  put("ld", elf_file(62, none))
  Process.uname.answer_next(:ok("x86_64"))
  expect trace("./app").steps == [:binary("./app", "ld")]
  put("ld", elf_file(183, none))
  Process.uname.answer_next(:ok("x86_64"))
  expect trace("./app").obstacles() == [Obstacle { culprit: "./ld", problem: :bad_loader("./app") }]
}
