// Launches the command, and reports whether the kernel started it.
import exec
import sockets
import system
import tasks
import unix
import ./errno { Errno }

// How a command that started came to its end.
pub type Ending = exited(u8) | killed(unix.SignalNumber)

pub type Outcome =
  | started(Ending)
  | refused(Int)               // It didn't start, and this is the kernel's errno.
  | uncertain(system.FsError)  // The launch itself broke, so it may or may not have started.

// Uncaught, each would end the launcher, and lose the exit code of a command that handles it.
const relayed_signals: List<unix.SignalKind> = unix.SignalKind.all.filter(signal => {
  signal.can_be_received and signal is not :chld | :cont | :tstp | :winch
})

// Runs the file at `path` to its end. `name` is what the command sees as its own name.
pub fn launch(path: Str, name: Str, arguments: [Text]) -> Outcome {
  claim (result is :started(_)) == (exec.start returned :started(_))
  claim if result is :started(:exited(code)) {
    last exec.wait_for_end returned :exited(status) and status == code
  }

  // It's started with these words and no others, on the launcher's own streams.
  claim before exec.start(command, options) {
    identical(command, exec.any_program(path, arguments))
      and options.argv0 is some(argv0)
      and argv0 == name
      and options.input is :inherit
      and options.output is :inherit
      and options.error is :inherit
      and options.passes_inherited_fds
      and options.inherits
      and options.folder is none
  }

  sockets.receive_signals(relayed_signals, signals => {
    FileInfo.forget_causes()
    match exec.start(exec.any_program(path, arguments), start_options(name)) {
      :started(child) => :started(wait_for_ending(child, signals))
      :not_runnable => :refused(Errno.bad_format.number)
      :failed(reason) => if FileInfo.take_cause(reason) is some(cause) {
        :refused(cause.number)
      } else {
        :uncertain(reason)
      }
    }
  })
}

// A shell only abandons a loop or a script at Ctrl-C if its child died of that signal. So after a
// command that was asked to stop, the launcher ends in the same way once main returns.
pub fn end_like(outcome: Outcome) {
  :started(:killed(number)) = outcome else return
  if unix.SignalKind.of_number(number) is some(signal) and signal is :int | :term | :hup {
    Signals.exit_with_signal(signal)
  }
}

// The command gets what it would have had without a launcher.
fn start_options(name: Str) -> exec.Start {
  // These are the only variables that a child doesn't inherit by itself. Each may be set once.
  held_back = Set.of(Env.names().filter(variable => variable.starts_with("STET_"))).keys()
  exec.Start {
    input: :inherit,
    output: :inherit,
    error: :inherit,
    group: :inherit,
    passes_inherited_fds: true,
    argv0: system.any_setting(name),
    overrides: exec.any_start(),
    settings: held_back.filter_map(variable => {
      exec.any_env(system.any_setting(variable), try Env.get_any(variable))
    }),
  }
}

fn wait_for_ending(child: exec.Child, signals: sockets.SignalQueue) -> Ending {
  loop {
    (ending, received) = tasks.race(() => exec.wait_for_end(child), () => signals.next())
    match ending {
      :exited(code) => return :exited(u8(code))
      :killed(signal) => return :killed(signal)
      :timed_out => if received is some(signal) { relay(child, signal) }
      :gone => panic("nothing else waits for the command")
    }
  }
}

fn relay(child: exec.Child, signal: unix.SignalKind) {
  // A terminal sends its keys' signals to the command too, which mustn't see one Ctrl-C as two.
  if signal is :int | :quit and unix.Stream.all.any(stream => Terminal.is_terminal(stream)) {
    return
  }

  if Exec.signal(child, signal, false) is :failed(reason) {
    Log.line("whystart: couldn't pass a signal on to the command: {reason}")
  }
}
