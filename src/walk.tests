import system { FakeDisk }
import unix { FakeProcess, FileIdentity }
import ./fixtures { link, put, set_mode }

with Fs, Disk, FileInfo, FileControl = FakeDisk.new(), Process = FakeProcess.new()

fn find(path: Str) -> Text {
  var steps = List<Step>()
  find_executable(path, edit steps).path
}

test "each link is listed, and .. leaves the folder that a link led to" {
  put("opt/app/bin/tool", "")
  put("opt/app/run", "")
  link("bin", "opt/app/bin")
  link("opt/app/bin/run", "../run")
  var steps = List<Step>()
  expect find_executable("bin/run", edit steps).path == "./opt/app/run"
  expect steps == [:link("./bin", "opt/app/bin"), :link("./opt/app/bin/run", "../run")]
  expect find("bin/../run") == "./opt/app/run"
  expect find("/../here//./bin/tool") == "/here/opt/app/bin/tool"
  expect find("../../here/bin/tool") == "./../../here/opt/app/bin/tool"
}

test "the first missing name is blamed, or the link that asked for it" {
  put("real/tool", "")
  link("good", "real")
  link("outer", "inner")
  link("inner", "gone/tool")
  expect find("a/b/c") fails Obstacle { culprit: "./a", problem: :missing }
  expect find("good/x") fails Obstacle { culprit: "./real/x", problem: :missing }
  expect find("outer") fails Obstacle {
    culprit: "./inner",
    problem: :broken_link("gone/tool", "./gone"),
  }
}

test "a loop is told apart from a link that's used twice, and from a long chain" {
  put("0", "")
  link("a", "b")
  link("b", "a")
  link("same", ".")
  for n in 1..=41 { link("{n}", "{n - 1}") }
  expect find("a") fails Obstacle { culprit: "./a", problem: :link_loop }
  expect find("same/same/0") == "./0"
  expect find("40") == "./0"
  expect find("41") fails Obstacle { culprit: "./1", problem: :too_many_links }
}

test "permissions and kinds" {
  put("a/closed/b/tool", "")
  put("notes", "", 0o644)
  set_mode("a/closed", 0o600)
  expect find("a/closed/b/tool") fails Obstacle {
    culprit: "./a/closed",
    problem: :closed_folder(Permissions { mode: 0o600, owner: 0, class: :owner }),
  }

  expect find("notes") fails Obstacle { culprit: "./notes", problem: :not_executable(_) }
  expect find("a") fails Obstacle { culprit: "./a", problem: :not_regular(:folder) }
  expect find(each("notes/", "notes/x")) fails Obstacle { culprit: "./notes", problem: :not_folder }
}

test "the class is the one that the kernel applies to this user" {
  put("notes", "", 0o644)
  place = start_at("notes")
  Process.own_user = 7
  expect permissions(place).class == :group
  Process.own_group = 7
  expect permissions(place).class == :others
  Process.own_groups = [0]
  expect permissions(place).class == :group
}

test "names and paths at their limits" {
  expect find("x".repeat(255)) fails Obstacle { problem: :missing, .. }
  expect find("x".repeat(256)) fails Obstacle { problem: :name_too_long, .. }
  expect find("/".repeat(4094) + "x") fails Obstacle { problem: :missing, .. }
  expect find("/".repeat(4095) + "x") fails Obstacle { problem: :path_too_long, .. }
}

test "a failing disk isn't taken for a missing file" {
  put("tool", "")
  FileInfo.stat.answer_next(:failed(:other))
  expect find("tool") fails Obstacle { problem: :unexamined(_), .. }
}

test "a mount that forbids programs is named, since no chmod would help" {
  put("tool", "")
  Fs.files["/proc/self/mountinfo"] = copy "7 1 8:1 / /here rw,noexec - ext4 /dev/sda1 rw\n".bytes
  FileInfo.check_access.answer_next(:failed(:denied))
  FileInfo.id_of.answer_next(:ok(FileIdentity { mount: 7, created: none }))
  expect find("tool") fails Obstacle { culprit: "./tool", problem: :noexec_mount("/here") }
}
