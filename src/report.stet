// Lays out what the launcher prints.
import unix
import ./chain { Obstacle, Step }
import ./evidence { Evidence }
import ./explain { explain, name_culprit }
import ./launch { Ending }
import ./quoting { quote }
import ./search
import ./verdict { Verdict }

// Returns no lines for a command that ran and succeeded.
pub fn render(name: Str, verdict: Verdict, evidence: Evidence) -> List<Text> {
  subject = "whystart: {quote(name)}"
  match verdict {
    :ran(:exited(0)) => []
    :ran(ending) => ["{subject} started, and then {describe_ending(ending)}"]
    :blocked(errno, obstacle) => {
      [refusal_line(subject, errno)]
        + chain_lines(name, evidence)
        + diagnosis_lines(obstacle)
        + alternative_lines(evidence)
    }
    :unexplained(errno) => [refusal_line(subject, errno)] + chain_lines(name, evidence) + [
      "cause: unknown. Nothing that could be examined explains this error.",
      "repair: None is known. Check the system's log, its limits and any security policy.",
    ]
    :uncertain(reason) => ["{subject} may or may not have started. The launch broke: {reason}"]
  }
}

fn refusal_line(subject: Str, errno: Int) -> Text {
  error = unix.SystemError { number: errno }
  "{subject} did not start: {error} ({error.name() else "errno {errno}"})"
}

fn chain_lines(name: Str, evidence: Evidence) -> List<Text> {
  if evidence.traces.is_empty() { return [] }
  var lines: List<Text> = ["chain:"]
  for trace in evidence.traces {
    is_tried = trace.path == evidence.tried
    has_heading = search.is_searched(name) and (is_tried or trace.steps.size > 1)
    if has_heading {
      lines.push("  {quote(trace.path)}{if is_tried { " (tried)" } else { "" }}:")
    }

    indent = if has_heading { "    " } else { "  " }
    for step in trace.steps { lines.push("{indent}{describe_step(step)}") }
  }

  lines
}

// Points out a working copy of the command that the broken one hides.
fn alternative_lines(evidence: Evidence) -> List<Text> {
  clear = evidence.traces.first_where(trace => trace.obstacles().is_empty()) else return []
  if clear.path == evidence.tried { return [] }
  ["note: Nothing was found in the way of {quote(clear.path)}, which is also on PATH."]
}

fn describe_step(step: Step) -> Text {
  match step {
    :link(path, target) => "{quote(path)} is a link to {quote(target)}"
    :script(path, line) => {
      argument = line.argument.map(word => ", with the argument {quote(word)}") else ""
      "{quote(path)} is a script for {quote(line.interpreter)}{argument}"
    }
    :binary(path, some(loader)) => "{quote(path)} is a program whose loader is {quote(loader)}"
    :binary(path, none) => "{quote(path)} is a static program"
    :obstacle(obstacle) => "{name_culprit(obstacle)} {explain(obstacle).finding}"
  }
}

fn diagnosis_lines(obstacle: Obstacle) -> List<Text> {
  explanation = explain(obstacle)
  var lines: List<Text> = ["cause: {name_culprit(obstacle)} {explanation.finding}."]
  if explanation.detail is some(detail) { lines.push("  {detail}") }
  lines.push("repair: {explanation.repair}")
  if explanation.command is some(command) { lines.push("  {command}") }
  lines
}

fn describe_ending(ending: Ending) -> Text {
  match ending {
    :exited(code) => "exited with code {code}"
    :killed(number) => if unix.SignalKind.of_number(number) is some(signal) {
      "was killed by SIG{signal.name.upper_ascii()}"
    } else {
      "was killed by signal {number}"
    }
  }
}
