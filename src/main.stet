// whystart COMMAND [ARGUMENT...]
import cli
import io
import ./chain { Trace }
import ./launch
import ./report
import ./trace { trace }
import ./verdict

// Launches a command and, if it doesn't start, names the obstacle and suggests a repair.
data Options { command: cli.Setting, arguments: cli.Rest }

Options is cli.Cli { command as "COMMAND", arguments as "ARGUMENT" }

fn run(name: Str, arguments: [Text]) -> u8 {
  outcome = launch.launch(name, name, arguments)
  traces: List<Trace> = if outcome is :refused(_) { [trace(name)] } else { [] }
  decision = verdict.judge(outcome, traces.flat_map(found => found.obstacles()))
  for line in report.render(name, decision, traces) { io.print_error(line) }
  launch.end_like(outcome)
  decision.exit_code()
}

fn main() -> u8 {
  options = cli.read<Options>("whystart") catch e {
    _ = cli.report(e)
    return verdict.launcher_failed
  }

  run(options.command.text(), options.arguments.texts())
}
