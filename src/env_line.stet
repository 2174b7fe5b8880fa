// Foresees the failure of a script that begins with #!/usr/bin/env NAME. The kernel starts env
// without complaint, so no errno ever tells of an obstacle in NAME's way.
import ./chain { Obstacle, Trace }
import ./errno { Errno }
import ./evidence { Evidence }
import ./search
import ./shebang { Shebang, is_env }
import ./trace
import ./verdict
import ./walk

// Returns the evidence if env is sure to find nothing that it can start. Call it before the launch,
// so that a script which runs and removes its own interpreter isn't taken for one that never ran.
pub fn foresee(preview: Trace) -> Evidence? {
  // Each place in which env may look was traced, and has something in the way.
  claim if result is some(found) {
    any search.candidates(sought) returned paths {
      sought == found.name
        and found.traces.size == paths.size
        and every at, path in paths { found.traces[at].path == path }
    }
  }

  claim if result is some(found) {
    every each in found.traces { stops_env(each) }
  }

  if not preview.obstacles().is_empty() { return none }
  (script, line) = try preview.last_script()
  name = try wanted_name(line)

  // Unlike a shell, env may go on to the next candidate when one fails.
  candidates = search.candidates(name)
  var traces = List<Trace>()
  for at, path in candidates {
    invariant traces.size == at and every done in 0..at { traces[done].path == candidates[done] }

    traced = trace.trace(path)
    if not stops_env(traced) { return none }
    traces.push(traced)
  }

  tried = traces.first_where(ends_search)?.path else search.choose(name)
  var found = evidence.of_traces(name, traces, tried)
  if found.suspects is [Obstacle { culprit, problem: :not_on_path(_) | :missing }] {
    absent = walk.last_name(culprit)
    if absent.has('\r') {
      found.suspects = [trace.carriage_return(script, name, true)]
    } else if absent.has(' ') or absent.has('\t') {
      found.suspects = [Obstacle { culprit: script, problem: :unsplit_words(name) }]
    }
  }

  found
}

// Whether env exited as was foreseen, and nothing in its way has changed. Call it once the command
// has ended, since a file that was changed in between may have let env through.
pub fn still_holds(foreseen: Evidence, preview: Trace, exit_code: u8) -> Bool {
  claim if result {
    every earlier in foreseen.traces {
      any trace.trace(_) returned again { again == earlier }
    }
  }

  exit_code == foreseen_exit_code(foreseen.traces)
    and trace.trace(preview.path) == preview
    and foreseen.traces.all(earlier => trace.trace(earlier.path) == earlier)
}

// Env reports its last candidate's error, unless it gave up at an earlier one or was denied one.
fn foreseen_exit_code(traces: [Trace]) -> u8 {
  is_not_found = traces.all(found => gives(found, [:no_entry, :not_folder]))
    and traces.last_items(1).all(found => gives(found, [:no_entry]))
  if is_not_found { verdict.not_found } else { verdict.cannot_start }
}

// Returns the command that the line has env run. It's none for any line that this can't be sure of,
// such as one that sets PATH.
fn wanted_name(line: Shebang) -> Text? {
  if not is_env(line.interpreter) { return none }
  argument = try line.argument
  if argument.strip_prefix("-S") is some(words) {
    first = try words.words().first()
    return if is_operand(first) and not words.has('\r') and first.find_in(special) is none {
      first
    } else {
      none
    }
  }

  if is_operand(argument) { argument } else { none }
}

// These have a meaning after -S. The last is a vertical tab, which splits words for env alone.
const special = ascii_set("$\\'\"#\u{b}")

fn is_operand(word: Str) -> Bool {
  not word.is_empty() and not word.starts_with("-") and not word.has('=')
}

// A file in no known format doesn't stop env, which hands it to a shell. Nor need a path that's too
// long, since glibc may try the working folder in its place.
fn stops_env(found: Trace) -> Bool {
  // Doubt never counts, and nor does a file that a shell or an emulator might run.
  claim if result {
    found.obstacles().first() is some(first)
      and first.problem is not :unexamined(_) | :wrong_format(_) | :bad_interpreter_line(_)
      and first.problem is not :wrong_machine(_, _) | :bad_elf(:damaged | :object_file | :core_dump)
      and first.problem is not :path_too_long
  }

  obstacle = found.obstacles().first() else return false
  obstacle.problem is not :unexamined(_) | :path_too_long
    and not obstacle.problem.explains(Errno.bad_format.number)
}

// Env passes over a candidate that's missing or forbidden, but gives up at any other error.
fn ends_search(found: Trace) -> Bool { not gives(found, [:no_entry, :not_folder, :denied]) }

// Whether the trace's first obstacle gives one of these errors.
fn gives(found: Trace, errnos: [Errno]) -> Bool {
  obstacle = found.obstacles().first() else return false
  errnos.any(errno => obstacle.problem.explains(errno.number))
}
