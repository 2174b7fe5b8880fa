// What a trace finds on its way from a command's name to a program that the kernel can load.
import system
import ./elf { Flaw, Machine }
import ./errno { Errno }
import ./formats { Format }
import ./shebang { LineError, Shebang }

// The steps from one path, in the order that the kernel takes them. `files` has the executable
// files that were reached: the command's own, and then any interpreters and loader. `cut_short` is
// one of them that lacks some code or data, which the kernel finds too late to give an errno.
pub data Trace {
  path: Text,
  steps: List<Step> = [],
  files: List<Text> = [],
  cut_short: Text? = none,
}

pub fn Trace.obstacles(self) -> List<Obstacle> {
  @steps.filter_map(step => if step is :obstacle(obstacle) { obstacle } else { none })
}

// Whether the kernel may have gone on to files that the trace couldn't see.
pub fn Trace.is_partial(self) -> Bool {
  @obstacles().any(obstacle => obstacle.problem is :unexamined(_))
}

// Returns the script whose interpreter is the program that really runs, with its #! line.
pub fn Trace.last_script(self) -> (Text, Shebang)? {
  :script(path, line) = try @steps.last_where(step => step is :script(_, _)) else return none
  (path, line)
}

pub type Step =
  | link(path: Text, target: Text)
  | script(path: Text, Shebang)
  | binary(path: Text, loader: Text?)
  | obstacle(Obstacle)

// `culprit` is the path or the argument at fault.
pub data Obstacle { culprit: Text, problem: Problem }

pub type Problem =
  | empty_name
  | not_on_path(Clue)
  | missing
  | broken_link(target: Text, absent: Text)  // `absent` is the part of the target that's missing.
  | link_loop
  | too_many_links
  | not_folder
  | closed_folder(Permissions)
  | name_too_long
  | path_too_long
  | not_regular(system.FileKind)
  | not_executable(Permissions)
  | noexec_mount(mount_point: Text)
  | open_for_writing
  | carriage_return(interpreter: Text, ends_line: Bool)
  | missing_interpreter(script: Text, has_argument: Bool, namesake_on_path: Text?)
  | unsplit_words(argument: Text)
  | env_loop(Shebang)
  | bad_interpreter_line(LineError)
  | interpreter_loop(interpreter: Text)
  | too_many_scripts
  | wrong_format(Format)
  | bad_elf(Flaw)
  | wrong_machine(built_for: u16, host: Machine)
  | missing_loader(program: Text)
  | bad_loader(program: Text)
  | argument_too_long(position: Int, bytes: Int, limit: Int)
  | arguments_too_large(position: Int, total_bytes: Int, limit: Int)
  | unexamined(system.FsError)  // The trace couldn't look, which says nothing about the kernel.

// The likeliest reason that a name wasn't found on PATH.
pub type Clue =
  | carriage_return
  | in_working_folder
  | tilde(entry: Text)
  | closed_folder(folder: Text, Permissions)
  | bad_link(link: Text)
  | no_clue

// Which three bits of a mode apply to this user.
pub table Class | letter: Str | execute_bit: Int {
  owner         | "u"         | 0o100
  group         | "g"         | 0o010
  others        | "o"         | 0o001
}

pub data Permissions { mode: Int, owner: Int, class: Class }

// Whether the kernel may give this errno when it meets this problem.
pub fn Problem.explains(self, errno: Int) -> Bool {
  @errnos().any(expected => expected.number == errno)
}

fn Problem.errnos(self) -> List<Errno> {
  match self {
    :empty_name | :not_on_path(_) | :missing | :broken_link(_, _) | :unsplit_words(_) => [:no_entry]
    :carriage_return(_, _) | :missing_interpreter(_, _, _) | :missing_loader(_) => [:no_entry]
    :link_loop | :too_many_links | :interpreter_loop(_) | :too_many_scripts => [:too_deep]
    :not_folder => [:not_folder]
    :open_for_writing => [:text_busy]
    :closed_folder(_) | :not_regular(_) | :not_executable(_) | :noexec_mount(_) => [:denied]
    :name_too_long | :path_too_long => [:name_too_long]
    :argument_too_long(_, _, _) | :arguments_too_large(_, _, _) => [:too_big]

    // If the file ends at its #!, the kernel tries the empty name, which is the working folder.
    :bad_interpreter_line(:no_interpreter) => [:bad_format, :denied]
    :bad_interpreter_line(:cut_off) | :wrong_format(_) | :wrong_machine(_, _) => [:bad_format]

    // A read of the loader's path gives EIO if it comes up short, and EINVAL at a negative offset.
    :bad_elf(:damaged) => [:bad_format, :io_error, :invalid]
    :bad_elf(:empty_loader) => [:denied]
    :bad_elf(:object_file | :core_dump) => [:bad_format]
    :bad_loader(_) => [:bad_library, :io_error]
    :env_loop(_) | :unexamined(_) => []
  }
}
