import ./chain { Class }

fn command_for(mode: Int, class: Class) -> Text? {
  permissions = Permissions { mode, owner: 5, class }
  explain(Obstacle { culprit: "./a b", problem: :not_executable(permissions) }).command
}

// A repair adds only the bit that this user lacks, and never one that's already set.
expect command_for(0o655, :owner) == "chmod u+x './a b'"
expect command_for(0o745, :group) == "chmod g+x './a b'"
expect command_for(0o750, :others) == "chmod o+x './a b'"
expect command_for(0o755, :others) == "getfacl './a b'"
