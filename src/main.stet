// whystart COMMAND [ARGUMENT...]
import cli
import io
import ./errno { Errno }
import ./evidence { Evidence }
import ./launch { Outcome }
import ./report
import ./search
import ./verdict

// Launches a command and, if it doesn't start, names the obstacle and suggests a repair.
data Options { command: cli.Setting, arguments: cli.Rest }

Options is cli.Cli { command as "COMMAND", arguments as "ARGUMENT" }

fn run(name: Str, arguments: [Text]) -> u8 {
  chosen = search.choose(name)
  outcome: Outcome = match chosen {
    some(path) => launch.launch(path, name, arguments)
    none => :refused(Errno.no_entry.number)
  }

  found = if outcome is :refused(_) { evidence.gather(name, chosen) } else { Evidence {} }
  decision = verdict.judge(outcome, found.suspects)
  for line in report.render(name, decision, found) { io.print_error(line) }
  launch.end_like(outcome)
  decision.exit_code()
}

fn main() -> u8 {
  options = cli.read<Options>("whystart") catch e {
    _ = cli.report(e)
    return verdict.launcher_failed
  }

  run(options.command.text(), options.arguments.texts())
}
