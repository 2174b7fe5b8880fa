// Follows one path as execve would, without running anything.
import ./chain { Step, Trace }
import ./walk

pub fn trace(path: Str) -> Trace {
  var steps = List<Step>()
  _ = walk.find_executable(path, edit steps) catch obstacle { steps.push(:obstacle(obstacle)) }
  Trace { path, steps }
}
