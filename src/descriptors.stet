// Finds out whether the limit on open files leaves room for a faithful launch. Without that room,
// the search can't examine its candidates, the runtime may die once the command has started, and
// the command loses some of the descriptors that it should inherit.
import io
import system
import unix

// These were measured, and test/descriptors.py tries every limit around them.
const least_limit = 12        // for the standard streams, the runtime and the search
const reserved_at_limit = 22  // The runtime passes on no descriptor that's this near the limit.

const close_on_exec = 0o2000000

pub data Shortage { limit: Int, needed: Int }

pub fn find_shortage() -> Shortage? {
  :ok(limit, _) = Process.resource_limit(:files) else return none
  if limit < least_limit { return Shortage { limit, needed: least_limit } }
  names = io.list_names("/proc/self/fd") catch e {
    return if e.reason is :too_many { Shortage { limit, needed: limit + 1 } } else { none }
  }

  at_risk = names
    .filter_map(name => name.to_int())
    .filter(number => number > 2 and number >= limit - reserved_at_limit and is_inherited(number))
  Shortage { limit, needed: (try at_risk.max()) + reserved_at_limit + 1 }
}

// The runtime's own descriptors are all marked to close at an exec, so no inherited one is.
fn is_inherited(number: Int) -> Bool {
  details = io.read_text(system.any_path("/proc/self/fdinfo/{number}")) catch e {
    return e.reason is not :missing  // The listing's own descriptor has gone by now.
  }

  details.lines().any(line => {
    line.strip_prefix("flags:")?.trim().parse_digits(8) is some(flags)
      and (flags & close_on_exec) == 0
  })
}
