// Reads arguments from a file, and counts their size as Linux does (fs/exec.c).
import system
import unix
import ./chain { Obstacle, Step, Trace }

const pointer_bytes = 8
const pages_per_argument = 32
const least_total_bytes = 128 << 10
const most_total_bytes = 6 << 20

// Each argument ends with a NUL, which the last may leave out.
pub fn split(contents: [u8]) -> List<Text> {
  if contents.is_empty() { return [] }
  (contents.strip_suffix("\0") else contents).split(0).map(system.decode_file_name)
}

// Both count the NUL that ends each string.
data Limits { each_bytes: Int, total_bytes: Int }

// Returns the argument that keeps `trace`'s file from starting, if any. The first of `words` is the
// command's name.
pub fn find_oversized(words: [Text], trace: Trace) -> Obstacle? {
  :ok(memory) = Machine.memory() else return none
  :ok(stack_bytes, _) = Process.resource_limit(:stack) else return none
  limits = Limits {
    each_bytes: pages_per_argument * memory.page,
    total_bytes: (stack_bytes / 4).clamp(least_total_bytes, most_total_bytes),
  }

  check_sizes(words, environment_bytes() + added_bytes(words[0], trace), limits)
}

fn check_sizes(words: [Text], other_bytes: Int, limits: Limits) -> Obstacle? {
  sizes = words.map(word => string_bytes(word))
  if sizes.find_where(size => size > limits.each_bytes) is some(position) {
    return Obstacle {
      culprit: words[position],
      problem: :argument_too_long(position, sizes[position] - 1, limits.each_bytes - 1),
    }
  }

  costs = sizes.map(size => size + pointer_bytes)
  position = try first_overflow(costs, limits.total_bytes - other_bytes)
  Obstacle {
    culprit: words[position],
    problem: :arguments_too_large(position, other_bytes + costs.sum(), limits.total_bytes),
  }
}

// Returns the position of the first cost that takes the running total above `room`.
fn first_overflow(costs: [Int], room: Int) -> Size? {
  claim if result is some(first) { first < costs.size and costs[..first + 1].sum() > room }
  claim every at in 0..(result else costs.size) { costs[..at + 1].sum() <= room }

  var total = 0
  for position, cost in costs {
    total += cost
    if total > room { return position }
  }

  none
}

fn environment_bytes() -> Int {
  Env.names().sum(name => {
    value: Str = Env.get_any(name) else ""
    string_bytes("{name}={value}") + pointer_bytes
  })
}

// The kernel also stores the file's path. For a script, it then puts that path in place of the
// command's name, after each interpreter and its argument. None of these is charged for a pointer.
fn added_bytes(name: Str, trace: Trace) -> Int {
  path_bytes = string_bytes(trace.path)
  if not trace.steps.any(step => step is :script(_, _)) { return path_bytes }
  2 * path_bytes - string_bytes(name) + trace.steps.sum(interpreter_bytes)
}

fn interpreter_bytes(step: Step) -> Int {
  :script(_, line) = step else return 0
  string_bytes(line.interpreter) + (line.argument.map(word => string_bytes(word)) else 0)
}

fn string_bytes(text: Str) -> Int { system.raw_path(text).bytes().size + 1 }
