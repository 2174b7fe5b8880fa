// Gathers what can be found out about a command that didn't start.
import io
import system
import ./arguments
import ./chain { Clue, Obstacle, Trace }
import ./errno { Errno }
import ./search
import ./trace { trace }
import ./walk

// - `name` is the command that was asked for.
// - `traces` has one for each path that the name may stand for.
// - `tried` is the path that was launched, if there was any to launch.
// - `suspects` are the obstacles in that path's way. Another path's can't have stopped the launch.
pub data Evidence {
  name: Text,
  traces: List<Trace> = [],
  tried: Text? = none,
  suspects: List<Obstacle> = [],
}

// The first of `words` is the command's name, and `errno` is why it was refused.
pub fn gather(words: [Text], take tried: Text?, errno: Int) -> Evidence {
  name = words[0]
  traces = search.candidates(name).map(path => examine(path, path == tried, words, errno))
  of_traces(name, traces, tried)
}

pub fn of_traces(name: Str, take traces: List<Trace>, take tried: Text?) -> Evidence {
  claim result.name == name and result.traces == traces and result.tried == tried

  // Once a path has been tried, no other path's obstacle is a suspect.
  claim if any found in traces { found.path == tried } {
    any found in traces { found.path == tried and result.suspects == found.obstacles() }
  }

  suspects: List<Obstacle> = match traces.first_where(found => found.path == tried) {
    some(found) => found.obstacles()
    none => [not_found(name, traces)]
  }

  Evidence { name, traces, tried, suspects }
}

fn examine(path: Str, is_tried: Bool, words: [Text], errno: Int) -> Trace {
  var found = trace(path)
  if found.files.is_empty() { return found }
  obstacle: Obstacle? = if errno == Errno.too_big.number {
    arguments.find_oversized(words, found)
  } else if errno == Errno.text_busy.number {
    find_written(found, is_tried)
      .map(file => Obstacle { culprit: file, problem: :open_for_writing })
  } else {
    none
  }

  if obstacle is some(extra) { found.steps.push(:obstacle(extra)) }
  found
}

// Returns the first of the trace's files that is open for writing. Linux won't tell that of another
// user's file, but the errno does if the launch can't have opened any other.
pub fn find_written(found: Trace, is_tried: Bool) -> Text? {
  is_alone = is_tried and found.files.size == 1 and not found.is_partial()
  found.files.first_where(file => {
    is_written: Bool? = io.is_open_for_writing(system.any_path(file)) catch _ { none }
    is_written else is_alone
  })
}

fn not_found(name: Str, traces: [Trace]) -> Obstacle {
  if name.is_empty() { return Obstacle { culprit: name, problem: :empty_name } }
  Obstacle { culprit: name, problem: :not_on_path(find_clue(name, traces)) }
}

fn find_clue(name: Str, traces: [Trace]) -> Clue {
  if name.ends_with("\r") { return :carriage_return }
  if walk.is_executable("./{name}") { return :in_working_folder }
  for found in traces {
    if found.path.strip_prefix("~/") is some(rest)
        and Env.get("HOME") is some(home)
        and walk.is_executable(walk.join(home, rest)) {
      return :tilde(found.path.cut_last('/').0)
    }
  }

  for obstacle in traces.flat_map(found => found.obstacles()) {
    match obstacle.problem {
      :closed_folder(permissions) => return :closed_folder(obstacle.culprit, permissions)
      :link_loop | :too_many_links | :broken_link(_, _) => return :bad_link(obstacle.culprit)
      else => {}
    }
  }

  :no_clue
}
