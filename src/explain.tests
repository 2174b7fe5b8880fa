import shlex
import ./chain { Class, Problem }

fn command_for(mode: Int, class: Class) -> Text? {
  permissions = Permissions { mode, owner: 5, class }
  explain(Obstacle { culprit: "./a b", problem: :not_executable(permissions) }).command
}

// A repair adds only the bit that this user lacks, and never one that's already set.
expect command_for(0o655, :owner) == "chmod u+x './a b'"
expect command_for(0o745, :group) == "chmod g+x './a b'"
expect command_for(0o750, :others) == "chmod o+x './a b'"
expect command_for(0o755, :others) == "getfacl './a b'"

test "the repairs that no script can paste take the name as one word too" {
  name = "./it's $(touch planted) *"
  permissions = Permissions { mode: 0o755, owner: 5, class: :others }
  (problem, words) = each<(Problem, List<Text>)>(
    (:noexec_mount(name), ["mount", "-o", "remount,exec"]),
    (:open_for_writing, ["fuser", "-v"]),
    (:closed_folder(permissions), ["getfacl"]),
  )

  command = explain(Obstacle { culprit: name, problem }).command else ""
  expect shlex.split(command) == words + [name]
}
