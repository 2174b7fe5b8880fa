// Reads arguments from a file, and counts their size as Linux does (fs/exec.c).
import io
import system
import unix
import ./chain { Obstacle, Step, Trace }

const pointer_bytes = 8
const pages_per_argument = 32
const least_total_bytes = 128 << 10
const most_total_bytes = 6 << 20

// Each argument ends with a NUL, which the last may leave out.
pub fn split(contents: [u8]) -> List<Text> {
  if contents.is_empty() { return [] }
  (contents.strip_suffix("\0") else contents).split(0).map(system.decode_file_name)
}

// Both count the NUL that ends each string.
data Limits { each_bytes: Int, total_bytes: Int }

// Returns the argument that keeps `trace`'s file from starting, if any. The first of `words` is the
// command's name.
pub fn find_oversized(words: [Text], trace: Trace) -> Obstacle? {
  check_sizes(words, count_other_bytes(words[0], trace), try find_limits())
}

// Whether the arguments are sure to fit, and to fit again when env runs the trace's last script.
// That adds at most the words of each #! line, as a variable, a path or arguments with pointers.
pub fn fit_again(words: [Text], trace: Trace) -> Bool {
  limits = find_limits() else return false
  environment = most_environment_bytes() else return false
  script_count = trace.steps.count(step => step is :script(_, _))
  again = trace.steps.sum(interpreter_bytes) + 2 * script_count * pointer_bytes
  check_sizes(words, environment + added_bytes(words[0], trace) + again, limits) is none
}

fn find_limits() -> Limits? {
  :ok(memory) = Machine.memory() else return none
  :ok(stack_bytes, _) = Process.resource_limit(:stack) else return none
  Limits {
    each_bytes: pages_per_argument * memory.page,
    total_bytes: (stack_bytes / 4).clamp(least_total_bytes, most_total_bytes),
  }
}

// Returns what the kernel stores besides the arguments, or none if some of that can't be seen.
fn count_other_bytes(name: Str, trace: Trace) -> Int? {
  if trace.is_partial() { return none }
  (try environment_bytes()) + added_bytes(name, trace)
}

fn check_sizes(words: [Text], other_bytes: Int?, limits: Limits) -> Obstacle? {
  sizes = words.map(word => string_bytes(word))
  if sizes.find_where(size => size > limits.each_bytes) is some(position) {
    return Obstacle {
      culprit: words[position],
      problem: :argument_too_long(position, sizes[position] - 1, limits.each_bytes - 1),
    }
  }

  taken = try other_bytes
  costs = sizes.map(size => size + pointer_bytes)
  position = try first_overflow(costs, limits.total_bytes - taken)
  Obstacle {
    culprit: words[position],
    problem: :arguments_too_large(position, taken + costs.sum(), limits.total_bytes),
  }
}

// Returns the position of the first cost that takes the running total above `room`.
fn first_overflow(costs: [Int], room: Int) -> Size? {
  claim if result is some(first) { first < costs.size and costs[..first + 1].sum() > room }
  claim every at in 0..(result else costs.size) { costs[..at + 1].sum() <= room }

  var total = 0
  for position, cost in costs {
    total += cost
    if total > room { return position }
  }

  none
}

// The runtime hides a variable that repeats a name, lacks one, or has a slash in it. The command
// still inherits it, so this is none if the kernel holds other bytes than were counted.
fn environment_bytes() -> Int? {
  names = Env.names()
  values = stored_values()
  counted = names.sum(name => {
    value: Str = values.get(name) else Env.get_any(name) else ""
    string_bytes("{name}={value}")
  })

  if stored_environment_bytes() is some(stored) and stored != counted { return none }
  counted + names.size * pointer_bytes
}

// This counts the hidden variables too, though the command may not inherit them all.
fn most_environment_bytes() -> Int? {
  variables = stored_variables() else return environment_bytes()
  variables.sum(variable => string_bytes(variable) + pointer_bytes)
}

// Returns what `Env.get_any` would give for each name, or nothing if /proc can't be read. That call
// goes through all the variables each time, which is too slow to do for every one of them.
fn stored_values() -> Map<Text, Text> {
  var values = Map<Text, Text>()
  for variable in stored_variables() else [] {
    (name, some(value)) = variable.cut('=') else continue
    if not name.has('/') and not values.has(name) { values[name] = value }
  }

  values
}

// Returns each NAME=VALUE that the kernel holds, including those that the runtime hides.
fn stored_variables() -> List<Text>? {
  split(io.read("/proc/self/environ") catch _ { return none })
}

// This reads env_start and env_end, which are fields 50 and 51 in proc_pid_stat(5).
fn stored_environment_bytes() -> Int? {
  status = io.read("/proc/self/stat") catch _ { return none }
  from_third = (try status.cut_last(')').1).words().list()
  start = try from_third.get(50 - 3)?.to_int()
  end = try from_third.get(51 - 3)?.to_int()
  if start == 0 { none } else { end - start }  // A kernel that won't tell gives zeros.
}

// The kernel also stores the file's path. For a script, it then puts that path in place of the
// command's name, after each interpreter and its argument. None of these is charged for a pointer.
fn added_bytes(name: Str, trace: Trace) -> Int {
  path_bytes = string_bytes(trace.path)
  if not trace.steps.any(step => step is :script(_, _)) { return path_bytes }
  2 * path_bytes - string_bytes(name) + trace.steps.sum(interpreter_bytes)
}

fn interpreter_bytes(step: Step) -> Int {
  :script(_, line) = step else return 0
  string_bytes(line.interpreter) + (line.argument.map(word => string_bytes(word)) else 0)
}

fn string_bytes(text: Str) -> Int { system.raw_path(text).bytes().size + 1 }
