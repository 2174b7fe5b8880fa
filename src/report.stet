// Lays out what the launcher prints.
import unix
import ./launch { Ending }
import ./quoting { quote }
import ./verdict { Verdict }

// Returns none for a command that ran and succeeded.
pub fn render(name: Str, verdict: Verdict) -> Text? {
  subject = "whystart: {quote(name)}"
  match verdict {
    :ran(:exited(0)) => none
    :ran(ending) => "{subject} started, and then {describe_ending(ending)}"
    :unexplained(errno) => {
      "{subject} did not start: {describe_errno(errno)}\n"
        + "cause: unknown. Nothing that could be examined explains this error."
    }
    :uncertain(reason) => "{subject} may or may not have started, since the launch broke: {reason}"
  }
}

fn describe_ending(ending: Ending) -> Text {
  match ending {
    :exited(code) => "exited with code {code}"
    :killed(number) => if unix.SignalKind.of_number(number) is some(signal) {
      "was killed by SIG{signal.name.upper_ascii()}"
    } else {
      "was killed by signal {number}"
    }
  }
}

fn describe_errno(number: Int) -> Text { "{unix.SystemError { number }}" }
