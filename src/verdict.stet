// Decides what to tell the user. Whether the command started is the kernel's word alone.
import system
import ./errno { Errno }
import ./launch { Ending, Outcome }

// These are the codes that env and timeout use.
pub const launcher_failed: u8 = 125
const cannot_start: u8 = 126
const not_found: u8 = 127

pub type Verdict =
  | ran(Ending)
  | unexplained(Int)  // It didn't start, and nothing that was found explains this errno.
  | uncertain(system.FsError)

pub fn judge(outcome: Outcome) -> Verdict {
  match outcome {
    :started(ending) => :ran(ending)
    :refused(errno) => :unexplained(errno)
    :uncertain(reason) => :uncertain(reason)
  }
}

pub fn Verdict.exit_code(self) -> u8 {
  match self {
    :ran(:exited(code)) => code
    :ran(:killed(signal)) => u8(128 + signal)
    :unexplained(errno) => if errno == Errno.no_entry.number { not_found } else { cannot_start }
    :uncertain(_) => launcher_failed
  }
}
