// Finds a script whose #! line gives env no command. Env then takes the script's own path for the
// command, and so runs it again for ever, with no error from the kernel.
import system
import ./arguments
import ./chain { Obstacle, Trace }
import ./evidence { Evidence }
import ./search
import ./shebang { is_env }
import ./trace { trace }
import ./walk

const loader_variables: List<Text> = [
  "LD_AUDIT", "LD_DEBUG", "LD_LIBRARY_PATH", "LD_PRELOAD", "LD_TRACE_LOADED_OBJECTS",
]

// Returns that script, if the launch is sure to come to it and never get past it. The first of
// `words` is the command's name.
pub fn find(words: [Text], found: Trace) -> Obstacle? {
  // It was read in a chain with nothing else in the way, and its line has no option or command.
  claim if result is some(obstacle) {
    found.cut_short is none
      and every step in found.steps { step is not :obstacle(_) }
      and any step in found.steps {
        step is :script(path, line)
          and path == obstacle.culprit
          and if line.argument is some(word) { word.has('=') and not word.starts_with("-") }
      }
  }

  if not found.obstacles().is_empty() or found.cut_short is not none { return none }
  (script, line) = try found.last_script()
  reaches_env =
    is_env(line.interpreter) or found.steps.any(step => step is :binary(path, _) and is_env(path))
  if not reaches_env or not reruns(line.argument, given_path(found)) { return none }
  if loader_may_interfere(line.argument) { return none }

  // A trace doesn't look for these, and the kernel would refuse the command for either.
  is_busy = evidence.find_written(found, is_tried: false) is not none
  if is_busy or not arguments.fit_again(words, found) { return none }
  Obstacle { culprit: script, problem: :env_loop(line) }
}

// Traces each path that the command may stand for. `preview` is the chosen one's trace.
pub fn gather(words: [Text], preview: Trace) -> Evidence {
  name = words[0]
  traces = search.candidates(name).map(path => {
    var found = if path == preview.path { copy preview } else { trace(path) }
    if find(words, found) is some(obstacle) { found.steps.push(:obstacle(obstacle)) }
    found
  })

  evidence.of_traces(name, traces, preview.path)
}

// Whether `env ARGUMENT PATH` runs the file at that path. Env reads options, then variables, and
// then a command, which it looks for on PATH unless it has a slash.
fn reruns(argument: Str?, path: Str) -> Bool {
  first: Str = argument else path
  not first.starts_with("-") and argument?.has('=') != false and path.has('/') and not path.has('=')
}

// Env is loaded again in each round, with the inherited variables and the one that the line sets.
fn loader_may_interfere(argument: Str?) -> Bool {
  loader_variables.any(name => {
    (Env.get_any(name) is some(inherited) and interferes(name, inherited))
      or (argument?.strip_prefix("{name}=") is some(set) and interferes(name, set))
  })
}

// Whether one of those variables has the loader exit, or gives env code that might.
fn interferes(name: Str, value: Str) -> Bool {
  match name {
    "LD_TRACE_LOADED_OBJECTS" => true
    "LD_DEBUG" => value.contains("help")
    "LD_LIBRARY_PATH" => not value.is_empty() and value.split_in(ascii_set(":;")).any(has_c_library)
    else => not value.is_empty()
  }
}

fn has_c_library(folder: Str) -> Bool {
  path = walk.join(if folder.is_empty() { "." } else { folder }, "libc.so.6")
  FileInfo.stat(:path(system.any_path(path)), true) is :ok(_)
}

// Linux gives an interpreter its script's path as the launch or the previous #! line spelled it.
fn given_path(found: Trace) -> Text {
  lines = found.steps.filter_map(step => if step is :script(_, line) { line } else { none })
  lines.get(lines.size - 2)?.interpreter else found.path
}
