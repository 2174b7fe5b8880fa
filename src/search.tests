import system { FakeDisk, FakeEnv }
import ./fixtures { link, put }

with Fs, Disk, FileInfo, FileControl = FakeDisk.new(), Env = FakeEnv.new()

test "an empty entry is the working folder, and a name with a slash isn't searched for" {
  expect candidates("x") == ["/bin/x", "/usr/bin/x"]
  Env.vars["PATH"] = ":/a/:b:"
  expect candidates("x") == ["./x", "/a/x", "b/x", "./x"]
  expect candidates("c/x") == ["c/x"]
  expect candidates("") == []
}

test "an executable file is preferred to any other file, and that to a folder" {
  Env.vars["PATH"] = "a:b:c:d:e"
  expect choose("x") is none
  put("a/x/inside", "")
  expect choose("x") == "a/x"
  put("c/x", "", 0o644)
  expect choose("x") == "c/x"
  put("b/other", "")
  link("b/x", "gone")
  expect choose("x") == "b/x"
  put("e/x", "")
  put("d/x", "")
  expect choose("x") == "d/x"
}
