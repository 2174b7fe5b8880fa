// whystart COMMAND [ARGUMENT...]
import cli
import exec
import io
import ./arguments
import ./chain { Obstacle, Trace }
import ./descriptors { Shortage }
import ./env_line
import ./env_loop
import ./errno { Errno }
import ./evidence { Evidence }
import ./launch { Outcome }
import ./quoting { is_one_line, quote }
import ./report
import ./search
import ./trace { trace }
import ./verdict { Verdict }

// Launches a command and, if it doesn't start, names the obstacle and suggests a repair.
data Options {
  args_from: cli.FileOrDash?,  // add the arguments in FILE, each of which ends with a NUL
  command: cli.Setting,
  rest: cli.Rest,
}

Options is cli.Cli {
  args_from as "--args-from FILE", command as "COMMAND", rest as "ARGUMENT"
}

// Returns the command's name, and then its arguments.
fn command_line(options: Options) -> List<Text> {
  var words: List<Text> = [options.command.text()]
  words.append(options.rest.texts())
  if options.args_from is some(file) {
    words.append(arguments.split(io.reader_or_stdin(file.path()).read_all()))
  }

  words
}

fn run(words: [Text]) -> u8 {
  // What's launched is the file that the search chose, with the name and arguments that were given.
  claim before launch.launch(launched, called, passed) {
    called == words[0]
      and passed == words[1..]
      and any search.choose(sought) returned file { sought == words[0] and file == launched }
  }

  // It's always tried, unless the search found nothing or env would run a script for ever.
  claim exec.start called or search.choose(words[0]) returned none or withhold called
  claim before withhold(_, _, obstacle) {
    any search.choose(sought) returned file {
      sought == words[0] and any env_loop.find(given, traced) returned looping {
        given == words and file == traced.path and looping == obstacle
      }
    }
  }

  // Such a script is never launched, and never looks like a success.
  claim before launch.launch(_, _, _) { last env_loop.find(_, _) returned none }
  claim if withhold called { exec.start never called and result == 126 }

  // The report is about a command that started exactly when one did.
  claim before report.render(_, told, _, _) {
    (told is :ran(_) | :stopped_in_env(_, _)) == (exec.start returned :started(_))
  }

  // So is what's printed. Its first line says "started" exactly then, and no name can add a line.
  claim before io.print_error(line) {
    is_one_line(line)
      and if io.print_error.calls.size == 0 {
        report.says(line, quote(words[0]), "started") == (exec.start returned :started(_))
          and report.says(line, quote(words[0]), "did not start")
            == (launch.launch never called or launch.launch returned :refused(_))
      }
  }

  // What's blamed for a refusal was found for this command, and gives the kernel's own errno.
  claim before report.render(_, told, _, _) {
    if told is :blocked(errno, obstacle) {
      obstacle.problem.explains(errno)
        and every launch.launch(_, _, _) returned outcome { outcome == :refused(errno) }
        and any evidence.gather(given, _, _) returned held {
          given == words and held.suspects.has(obstacle)
        }
    }
  }

  // Env is blamed only for an obstacle that was seen before the launch, and again after it.
  claim before env_line.foresee(_) { launch.launch never called }
  claim before env_line.still_holds(_, _, _) { launch.launch returned :started(_) }
  claim before report.render(_, told, _, _) {
    if told is :stopped_in_env(_, obstacle) {
      any env_line.foresee(_) returned seen { seen is some(held) and held.suspects.has(obstacle) }
        and any env_line.still_holds(held, _, _) returned true { held.suspects.has(obstacle) }
    }
  }

  // Only a success goes unreported.
  claim io.print_error called or launch.launch returned :started(:exited(0))

  // The command's exit code is passed on, and no other way of ending looks like success.
  claim every launch.launch(_, _, _) returned outcome {
    if outcome is :started(:exited(code)) { result == code }
  }

  claim every launch.launch(_, _, _) returned outcome {
    if outcome is :started(:killed(signal)) { result == 128 + signal }
  }

  claim if result == 0 { launch.launch returned :started(:exited(0)) }

  name = words[0]
  chosen = search.choose(name)
  preview = chosen.map(path => trace(path)) else Trace { path: name }
  if env_loop.find(words, preview) is some(obstacle) { return withhold(words, preview, obstacle) }

  foreseen = env_line.foresee(preview)
  outcome: Outcome = match chosen {
    some(path) => launch.launch(path, name, words[1..])
    none => :refused(Errno.no_entry.number)
  }

  found = match outcome {
    :refused(errno) => evidence.gather(words, chosen, errno)
    :started(:exited(code))
      if foreseen is some(seen) and env_line.still_holds(seen, preview, code) => seen
    :started(_) | :uncertain(_) => Evidence { name }
  }

  decision = verdict.judge(outcome, found.suspects)
  for line in report.render(name, decision, preview, found) { io.print_error(line) }
  launch.end_like(outcome)
  decision.exit_code()
}

// Reports a command that isn't to be launched.
fn withhold(words: [Text], preview: Trace, obstacle: Obstacle) -> u8 {
  claim before report.render(_, told, _, _) { told == :withheld(obstacle) }
  claim report.render called

  decision: Verdict = :withheld(obstacle)
  found = env_loop.gather(words, preview)
  for line in report.render(words[0], decision, preview, found) { io.print_error(line) }
  decision.exit_code()
}

fn main() -> u8 {
  // The command is launched at most once.
  claim Exec.spawn.calls.size <= 1
  claim Exec.replace never called

  // A mistake in the launcher's own arguments never looks like success.
  claim if result == 0 { run returned 0 }

  options = cli.read<Options>("whystart", reject_repeats: true) catch e {
    _ = cli.report(e)
    return verdict.launcher_failed
  }

  words = command_line(options) catch e {
    return io.report(verdict.launcher_failed, "whystart: can't read the arguments: {e}")
  }

  if descriptors.find_shortage() is some(Shortage { limit, needed }) {
    return io.report(
      verdict.launcher_failed,
      "whystart: nothing was launched. Raise ulimit -Hn from {limit} to {needed} or more.",
    )
  }

  run(words)
}
