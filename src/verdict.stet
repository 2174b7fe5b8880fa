// Decides what to tell the user. Whether a launch started the command is the kernel's word alone.
import system
import ./chain { Obstacle }
import ./errno { Errno }
import ./launch { Ending, Outcome }

// These are the codes that env and timeout use.
pub const launcher_failed: u8 = 125
pub const cannot_start: u8 = 126
pub const not_found: u8 = 127

pub type Verdict =
  | ran(Ending)
  | stopped_in_env(code: u8, Obstacle)
  | blocked(errno: Int, Obstacle)
  | unexplained(errno: Int)
  | withheld(Obstacle)  // It wasn't launched, since it would never have got past env.
  | uncertain(system.FsError)

// A trace only imitates the kernel, and files can change under it. So what it found are suspects,
// and one is blamed only if it would give the errno that the kernel really gave.
//
// If the command started, the only suspects are those that were foreseen for env.
pub fn judge(outcome: Outcome, suspects: [Obstacle]) -> Verdict {
  // No exit code turns a start into a failure to start, and env is only blamed on evidence.
  claim (result is :ran(_) | :stopped_in_env(_, _)) == (outcome is :started(_))
  claim if result is :ran(ending) { outcome == :started(ending) }
  claim if result is :stopped_in_env(code, obstacle) {
    outcome == :started(:exited(code)) and code is 126 | 127 and suspects.has(obstacle)
  }

  // What's blamed was found, and agrees with the kernel. The cause is unknown only if nothing does.
  claim if outcome is :refused(_) { result is :blocked(_, _) | :unexplained(_) }
  claim if result is :blocked(errno, obstacle) {
    outcome == :refused(errno) and suspects.has(obstacle) and obstacle.problem.explains(errno)
  }

  claim if result is :unexplained(errno) {
    outcome == :refused(errno) and every suspect in suspects { not suspect.problem.explains(errno) }
  }

  // A file that couldn't be examined is never accused.
  claim if result is :blocked(_, obstacle) { obstacle.problem is not :unexamined(_) }

  match outcome {
    :started(:exited(code)) if code is 126 | 127 and suspects.first() is some(obstacle) => {
      :stopped_in_env(code, obstacle)
    }
    :started(ending) => :ran(ending)
    :refused(errno) => match suspects.first_where(suspect => suspect.problem.explains(errno)) {
      some(obstacle) => :blocked(errno, obstacle)
      none => :unexplained(errno)
    }
    :uncertain(reason) => :uncertain(reason)
  }
}

pub fn Verdict.exit_code(self) -> u8 {
  match self {
    :ran(:exited(code)) | :stopped_in_env(code, _) => code
    :ran(:killed(signal)) => u8(128 + signal)
    :blocked(errno, _) | :unexplained(errno) => {
      if errno == Errno.no_entry.number { not_found } else { cannot_start }
    }
    :withheld(_) => cannot_start
    :uncertain(_) => launcher_failed
  }
}
