// Chooses the one file to launch for a command's name.
import system
import ./walk

const default_search_path = "/bin:/usr/bin"  // This is what glibc's execvp uses.

pub fn is_searched(name: Str) -> Bool { not name.has('/') }

// Returns the paths that `name` may stand for, in order.
pub fn candidates(name: Str) -> List<Text> {
  if not is_searched(name) { return [name] }
  if name.is_empty() { return [] }
  search_path: Str = Env.get("PATH") else default_search_path
  search_path.split(':')
    .map(folder => walk.join(if folder.is_empty() { "." } else { folder }, name))
}

// Returns the first executable file, as a shell does. If there's none, it returns whatever comes
// closest, so that the kernel gets to say what's wrong with that.
pub fn choose(name: Str) -> Text? {
  if not is_searched(name) { return name }
  paths = candidates(name)
  find_executable(name)
    else paths.first_where(path => presence(path) == :file)
    else paths.first_where(path => presence(path) == :other)
}

// It stops at the first, since a later folder may be slow, as on a network.
pub fn find_executable(name: Str) -> Text? { candidates(name).first_where(walk.is_executable) }

type Presence = file | other | absent

fn presence(path: Str) -> Presence {
  match FileInfo.stat(:path(system.any_path(path)), false) {
    :ok(metadata) => if metadata.kind is :file | :link { :file } else { :other }
    :failed(:missing | :not_folder | :denied | :invalid) => :absent
    :failed(_) => :other  // A failing disk doesn't show that nothing is there.
  }
}
