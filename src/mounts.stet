// Finds out whether a file is on a mount that forbids programs.
import file_details
import io
import system
import unix

// Returns where that mount is. It's none too if the system won't say.
pub fn find_noexec_mount(path: Str) -> Text? {
  file = file_details.open_regular_file(system.any_path(path)) catch _ { return none }
  :ok(identity) = FileInfo.id_of(file.handle) else return none
  table = io.read("/proc/self/mountinfo") catch _ { return none }
  noexec_mount_point(system.decode_file_name(table), identity.mount)
}

// `table` is in the format of proc_pid_mountinfo(5).
fn noexec_mount_point(table: Str, mount_id: Int) -> Text? {
  for line in table.split('\n') {
    [id, _, _, _, mount_point, options, ..] = line.split(' ').list() else continue
    if id.to_int() == mount_id and options.split(',').has("noexec") { return unescape(mount_point) }
  }

  none
}

// The backslash goes last, so that what it gives isn't read as another escape.
fn unescape(field: Str) -> Text {
  field.replace(`\040`, " ").replace(`\011`, "\t").replace(`\012`, "\n").replace(`\134`, `\`)
}
