// Follows one path as execve would, from each script to its interpreter, without running anything.
import file_details
import system
import unix
import ./chain { Obstacle, Trace }
import ./elf { Machine }
import ./formats
import ./search
import ./shebang { Shebang }
import ./walk { Place }

// Linux runs a script's interpreter even if that is a script too, but only this many in a row.
pub const max_scripts = 5

pub fn trace(path: Str) -> Trace {
  claim result.path == path

  var found = Trace { path }
  follow(path, edit found) catch obstacle { found.steps.push(:obstacle(with_namesake(obstacle))) }
  found
}

// For a missing interpreter, adds the program of that name on PATH, unless that can't start either.
// It may well be the script itself.
fn with_namesake(obstacle: Obstacle) -> Obstacle {
  :missing_interpreter(script, has_argument, _) = obstacle.problem else return obstacle
  namesake = search.find_executable(walk.last_name(obstacle.culprit)) else return obstacle
  var found = Trace { path: namesake }
  follow(namesake, edit found) catch e {
    if e.problem is not :unexamined(_) { return obstacle }
  }

  Obstacle { ..obstacle, problem: :missing_interpreter(script, has_argument, namesake) }
}

fn open_executable(path: Str, edit found: Trace) -> Place {
  file = walk.find_executable(path, edit found.steps)
  found.files.push(file.path)
  file
}

fn follow(path: Str, edit found: Trace) {
  var file = open_executable(path, edit found), scripts = List<Place>()
  loop {
    head = read_bytes(file.path, 0, shebang.head_bytes)
    parsed = shebang.parse(head) catch e {
      fail Obstacle { culprit: file.path, problem: :bad_interpreter_line(e) }
    }

    line = parsed else return follow_binary(file, head, edit found)
    found.steps.push(:script(file.path, line))
    interpreter = find_interpreter(file.path, line, edit found)
    scripts.push(file)
    if scripts.any(script => script.metadata.is_same_file(interpreter.metadata)) {
      fail Obstacle { culprit: file.path, problem: :interpreter_loop(interpreter.path) }
    }

    if scripts.size > max_scripts {
      fail Obstacle { culprit: file.path, problem: :too_many_scripts }
    }

    file = interpreter
  }
}

fn find_interpreter(script: Str, line: Shebang, edit found: Trace) -> Place {
  open_executable(line.interpreter, edit found) catch obstacle {
    if obstacle.problem is not :missing { fail obstacle }
    if walk.last_name(obstacle.culprit).has('\r') {
      fail carriage_return(script, line.interpreter, line.argument is none)
    }

    fail Obstacle {
      culprit: line.interpreter,
      problem: :missing_interpreter(script, line.argument is not none, none),
    }
  }
}

// `name` is the word of the script's #! line that has the return in it.
pub fn carriage_return(script: Str, name: Str, is_last_word: Bool) -> Obstacle {
  // A file with no line feeds is all one line to the kernel, so more text follows the first return.
  ends_line = is_last_word and not name.trim_end().has('\r')
  Obstacle { culprit: script, problem: :carriage_return(name, ends_line) }
}

fn follow_binary(file: Place, head: [u8], edit found: Trace) {
  path = file.path
  if not elf.is_elf(head) {
    fail Obstacle { culprit: path, problem: :wrong_format(formats.recognize(head)) }
  }

  header = elf.parse_header(head) catch flaw { fail bad_elf(path, flaw) }
  if host_machine() is some(host) and host.number != header.machine {
    obstacle = Obstacle { culprit: path, problem: :wrong_machine(header.machine, host) }
    if not host.may_emulate(header.machine) { fail obstacle }
    found.steps.push(:obstacle(obstacle))  // The kernel's errno will show whether it got past this.
  }

  loader = read_loader_path(path, header) catch elf.Flaw(flaw) { fail bad_elf(path, flaw) }
  found.steps.push(:binary(path, loader))
  check_size(file, header, edit found)
  if loader is some(named) { check_loader(named, path, header.machine, edit found) }
}

fn read_loader_path(path: Str, header: elf.Header) -> Text? {
  span = try header.find_loader(read_table(path, header))
  elf.loader_path(span, read_bytes(path, span.at, span.size))
}

fn check_loader(loader: Str, program: Str, machine: u16, edit found: Trace) {
  file = open_executable(loader, edit found) catch obstacle {
    if obstacle.problem is not :missing { fail obstacle }
    fail Obstacle { culprit: loader, problem: :missing_loader(program) }
  }

  header = read_loader_header(machine, file.path)
    else fail Obstacle { culprit: file.path, problem: :bad_loader(program) }
  check_size(file, header, edit found)
}

// Returns none unless the file can be a loader for this machine.
fn read_loader_header(machine: u16, path: Str) -> elf.Header? {
  head = read_bytes(path, 0, shebang.head_bytes)
  header = elf.parse_header(head) catch _ { return none }
  if header.machine != machine or read_table(path, header).size != header.table.size { return none }
  header
}

fn check_size(file: Place, header: elf.Header, edit found: Trace) {
  table = read_table(file.path, header)

  // The table is whole by now, so the only flaw left is an offset or a size beyond any file's.
  is_cut_short = header.is_cut_short(table, file.metadata.size) catch _ { true }
  if is_cut_short { found.cut_short = file.path }
}

fn read_table(path: Str, header: elf.Header) -> List<u8> {
  read_bytes(path, header.table.at, header.table.size)
}

fn bad_elf(path: Str, flaw: elf.Flaw) -> Obstacle {
  Obstacle { culprit: path, problem: :bad_elf(flaw) }
}

fn host_machine() -> Machine? {
  if Process.uname(:machine) is :ok(name) { Machine.from_name(name) } else { none }
}

// Returns fewer than `size` bytes if the file ends first.
fn read_bytes(path: Str, at: Size, size: Size) -> List<u8> {
  var bytes = List.filled(size, u8(0))
  count = file_details.open_regular_file(system.any_path(path)).read_at(at, edit bytes) catch e {
    fail Obstacle { culprit: path, problem: :unexamined(e.reason) }
  }

  bytes.truncate(count)
  bytes
}
