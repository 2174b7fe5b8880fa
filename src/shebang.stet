// Reads a script's #! line as Linux does (fs/binfmt_script.c).
import system

// The kernel looks at no more of a file than this to choose how to run it.
pub const head_bytes = 256

const blanks = ascii_set(" \t")

// All that follows the interpreter is one argument, even if it has spaces in it. A carriage return
// is an ordinary character here.
pub data Shebang { interpreter: Text, argument: Text? = none }

pub fn is_env(path: Str) -> Bool { path is "/usr/bin/env" | "/bin/env" }

pub type LineError = no_interpreter | cut_off

// Whether Linux reads all that it will of a script, and sees neither the line nor a word end.
spec fn runs_out(head: [u8]) -> Bool {
  head.size >= 256 and every at in 2..256 {
    head[at] is not '\n' | 0 and if at > 2 and head[at] is ' ' | '\t' { head[at - 1] is ' ' | '\t' }
  }
}

// `head` is the start of a file. Returns none if that isn't a script.
pub fn parse(head: [u8]) -> Shebang? {
  claim never panics
  claim (fails LineError.cut_off) == (head.starts_with("#!") and runs_out(head))

  rest = try head.first_items(head_bytes).strip_prefix("#!")
  end = rest.find_where(byte => byte is '\n' | 0) else rest.size
  start = rest[..end].skip(0, blanks)
  name_size = rest[start..end].find_in(blanks) else end - start
  name_end = start + name_size
  if "#!".size + name_end == head_bytes { fail LineError.cut_off }
  if start == end { fail LineError.no_interpreter }
  interpreter = system.decode_file_name(rest[start..name_end])

  // If the line fills the kernel's buffer, its last byte is overwritten to end the string.
  last = head_bytes - "#!".size - 1
  tail = rest[name_end..min(end, last)]

  // Blanks before an earlier NUL or the file's end aren't dropped, so the argument may be empty.
  is_trimmed = end >= last or rest.get(end) == '\n'
  argument = if is_trimmed { tail.trim_chars(blanks) } else { tail[tail.skip(0, blanks)..] }
  if tail.is_empty() or (is_trimmed and argument.is_empty()) { return Shebang { interpreter } }
  Shebang { interpreter, argument: system.decode_file_name(argument) }
}
