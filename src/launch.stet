// Launches the command, and reports whether the kernel started it.
import exec
import system
import unix
import ./errno { Errno }

// How a command that started came to its end.
pub type Ending = exited(u8) | killed(unix.SignalNumber)

pub type Outcome =
  | started(Ending)
  | refused(Int)               // It didn't start, and this is the kernel's errno.
  | uncertain(system.FsError)  // The launch itself broke, so it may or may not have started.

// Runs the file at `path` to its end. `name` is what the command sees as its own name.
pub fn launch(path: Str, name: Str, arguments: [Text]) -> Outcome {
  FileInfo.forget_causes()
  match exec.start(exec.any_program(path, arguments), start_options(name)) {
    :started(child) => :started(wait_for_ending(child))
    :not_runnable => :refused(Errno.bad_format.number)
    :failed(reason) => if FileInfo.take_cause(reason) is some(cause) {
      :refused(cause.number)
    } else {
      :uncertain(reason)
    }
  }
}

// The command gets what it would have had without a launcher.
fn start_options(name: Str) -> exec.Start {
  // These are the only variables that a child doesn't inherit by itself.
  held_back = Env.names().filter(variable => variable.starts_with("STET_"))
  exec.Start {
    input: :inherit,
    output: :inherit,
    error: :inherit,
    group: :inherit,
    passes_inherited_fds: true,
    argv0: system.any_setting(name),
    overrides: exec.any_start(),
    settings: held_back.filter_map(variable => {
      exec.any_env(system.any_setting(variable), try Env.get_any(variable))
    }),
  }
}

fn wait_for_ending(child: exec.Child) -> Ending {
  match exec.wait_for_end(child) {
    :exited(code) => :exited(u8(code))
    :killed(signal) => :killed(signal)
    :gone | :timed_out => panic("nothing else waits for the command, or cancels this wait")
  }
}
