// Lays out what the launcher prints.
import unix
import ./chain { Obstacle, Step, Trace }
import ./evidence { Evidence }
import ./explain { explain, name_culprit }
import ./launch { Ending }
import ./quoting { is_one_line, quote }
import ./search
import ./verdict { Verdict }

spec fn are_whole(lines: [Text]) -> Bool {
  every line in lines { is_one_line(line) }
}

// Whether `line` is a headline that says this of the command.
pub spec fn says(line: [u8], quoted_name: [u8], news: [u8]) -> Bool {
  line.starts_with("whystart: ".bytes + quoted_name + [' '] + news)
}

// Whether one of these lines gives `culprit` as the cause.
spec fn blames(lines: [Text], culprit: [u8]) -> Bool {
  any line in lines { line.bytes.starts_with("cause: ".bytes + culprit + [' ']) }
}

// Returns no lines for a command that ran and succeeded. `preview` is the trace that was made
// before the launch.
pub fn render(name: Str, verdict: Verdict, preview: Trace, evidence: Evidence) -> List<Text> {
  // No name can add a line. This fails for any name that isn't quoted, wherever it's put.
  claim are_whole(result)

  // The first line gives the verdict, and only a success goes unreported.
  claim result.is_empty() == (verdict is :ran(:exited(0)))
  claim if result.first() is some(first) {
    match verdict {
      :ran(:exited(code)) => says(first, quote(name), "started, and then exited with code {code}")
      :ran(:killed(_)) => says(first, quote(name), "started, and then was killed")
      :stopped_in_env(_, _) => says(first, quote(name), "started, but only as far as env")
      :blocked(_, _) | :unexplained(_) | :withheld(_) => says(first, quote(name), "did not start")
      :uncertain(_) => says(first, quote(name), "may or may not have started")
    }
  }

  // The culprit that was decided on is the one that's named.
  claim if verdict is :blocked(_, obstacle) { blames(result, name_culprit(obstacle)) }
  claim if verdict is :stopped_in_env(_, obstacle) { blames(result, name_culprit(obstacle)) }
  claim if verdict is :withheld(obstacle) { blames(result, name_culprit(obstacle)) }

  subject = "whystart: {quote(name)}"
  match verdict {
    :ran(:exited(0)) => []
    :ran(ending) => {
      ["{subject} started, and then {describe_ending(ending)}"]
        + carriage_return_lines(preview)
        + cut_short_lines(preview)
    }
    :stopped_in_env(code, obstacle) => {
      ["{subject} started, but only as far as env, which exited with code {code}", "chain:"]
        + step_lines(preview, "  ")
        + ["  env looks for {quote(evidence.name)}"]
        + candidate_lines(evidence)
        + diagnosis_lines(obstacle)
    }
    :blocked(errno, obstacle) => {
      refusal_lines(subject, errno, evidence)
        + diagnosis_lines(obstacle)
        + alternative_lines(evidence)
    }
    :unexplained(errno) => refusal_lines(subject, errno, evidence) + [
      "cause: unknown. Nothing that could be examined explains this error.",
      "repair: None is known. Check the system's log, its limits and any security policy.",
    ]
    :withheld(obstacle) => {
      ["{subject} did not start: it was not launched", "chain:"]
        + candidate_lines(evidence)
        + diagnosis_lines(obstacle)
        + alternative_lines(evidence)
    }
    :uncertain(reason) => ["{subject} may or may not have started. The launch broke: {reason}"]
  }
}

fn refusal_lines(subject: Str, errno: Int, evidence: Evidence) -> List<Text> {
  claim if is_one_line(subject) { are_whole(result) }

  error = unix.SystemError { number: errno }
  headline = "{subject} did not start: {error} ({error.name() else "errno {errno}"})"
  if evidence.traces.is_empty() { return [headline] }
  [headline, "chain:"] + candidate_lines(evidence)
}

fn candidate_lines(evidence: Evidence) -> List<Text> {
  claim are_whole(result)

  evidence.traces.flat_map(trace => {
    is_tried = trace.path == evidence.tried
    if search.is_searched(evidence.name) and (is_tried or trace.steps.size > 1) {
      ["  {quote(trace.path)}{if is_tried { " (tried)" } else { "" }}:"] + step_lines(trace, "    ")
    } else {
      step_lines(trace, "  ")
    }
  })
}

fn step_lines(trace: Trace, indent: Str) -> List<Text> {
  claim if is_one_line(indent) { are_whole(result) }

  trace.steps.map(step => "{indent}{describe_step(step)}")
}

// Some interpreters reject such an argument and others don't mind, so this isn't called a cause.
fn carriage_return_lines(preview: Trace) -> List<Text> {
  claim are_whole(result)

  (script, line) = preview.last_script() else return []
  if line.argument?.ends_with("\r") != true { return [] }
  ["note: The #! line of {quote(script)} ends in a carriage return, which is passed on."]
}

// Such a program may die as it's loaded, or run until it needs what's missing.
fn cut_short_lines(preview: Trace) -> List<Text> {
  claim are_whole(result)

  file = preview.cut_short else return []
  [
    "note: {quote(file)} is shorter than its ELF headers say, so it may never have run.",
    "  Copy, download or build it again.",
  ]
}

// Points out a working copy of the command that the broken one hides.
fn alternative_lines(evidence: Evidence) -> List<Text> {
  claim are_whole(result)

  clear = evidence.traces.first_where(trace => trace.obstacles().is_empty()) else return []
  if clear.path == evidence.tried { return [] }
  ["note: Nothing was found in the way of {quote(clear.path)}, which is also on PATH."]
}

fn describe_step(step: Step) -> Text {
  claim is_one_line(result)

  match step {
    :link(path, target) => "{quote(path)} is a link to {quote(target)}"
    :script(path, line) => {
      argument = line.argument.map(word => ", with the argument {quote(word)}") else ""
      "{quote(path)} is a script for {quote(line.interpreter)}{argument}"
    }
    :binary(path, some(loader)) => "{quote(path)} is a program whose loader is {quote(loader)}"
    :binary(path, none) => "{quote(path)} is a static program"
    :obstacle(obstacle) => "{name_culprit(obstacle)} {explain(obstacle).finding}"
  }
}

fn diagnosis_lines(obstacle: Obstacle) -> List<Text> {
  claim are_whole(result)
  claim blames(result, name_culprit(obstacle))

  explanation = explain(obstacle)
  var lines: List<Text> = ["cause: {name_culprit(obstacle)} {explanation.finding}."]
  if explanation.detail is some(detail) { lines.push("  {detail}") }
  lines.push("repair: {explanation.repair}")
  if explanation.command is some(command) { lines.push("  {command}") }
  lines
}

fn describe_ending(ending: Ending) -> Text {
  claim is_one_line(result)

  match ending {
    :exited(code) => "exited with code {code}"
    :killed(number) => if unix.SignalKind.of_number(number) is some(signal) {
      "was killed by SIG{signal.name.upper_ascii()}"
    } else {
      "was killed by signal {number}"
    }
  }
}
