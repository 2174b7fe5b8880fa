// Resolves a path one name at a time, as the kernel does, to find the name at which it stops.
import file_details
import system
import unix { Metadata }
import ./chain { Class, Obstacle, Permissions, Problem, Step }
import ./mounts

// These limits are Linux's.
pub const max_links = 40
pub const max_name_bytes = 255
pub const max_path_bytes = 4095

const working_folder_link = "/proc/self/cwd"

// `path` has no links left in it, apart from those in /proc. It begins with a slash or a dot, so
// that no command takes it for an option.
pub data Place { path: Text, metadata: Metadata }

// Returns the file at `path` if this user may execute it, and otherwise fails with an Obstacle.
// Either way, it adds the links that it followed to `steps`.
pub fn find_executable(path: Str, edit steps: List<Step>) -> Place {
  place = resolve(path, edit steps)
  if place.metadata.kind != :file { fail obstacle(place.path, :not_regular(place.metadata.kind)) }
  if not is_denied(place.path) { return place }
  fail obstacle(place.path, match mounts.find_noexec_mount(place.path) {
    some(mount_point) => :noexec_mount(mount_point)
    none => :not_executable(permissions(place))
  })
}

// Asks the kernel directly, so that a launch doesn't depend on this module's imitation of it.
pub fn is_executable(path: Str) -> Bool {
  FileInfo.stat(:path(system.any_path(path)), true) is :ok(metadata)
    and metadata.kind == :file
    and not is_denied(path)
}

fn resolve(path: Str, edit steps: List<Step>) -> Place {
  if system.raw_name_bytes(path).size > max_path_bytes { fail obstacle(path, :path_too_long) }
  var walker = Walker {}
  walker.walk(".", path, edit steps)
}

type Walker {
  link_count: Int = 0,
  open_links: List<Text> = [],    // the links whose targets are being walked, outermost first
  opaque_links: List<Text> = [],  // the links that stay in a Place's path
}

fn Walker.walk(edit self, from: Str, path: Str, edit steps: List<Step>) -> Place {
  var here = start_at(if path.starts_with("/") { "/" } else { from })
  for name in path.split('/') {
    // An empty name is checked too, since a final slash asks for a folder.
    if here.metadata.kind != :folder { fail obstacle(here.path, :not_folder) }
    if name.is_empty() { continue }
    entry = look_in(here, name)
    if name == ".." {
      here = Place { ..entry, path: @parent_of(here.path) }
    } else if entry.metadata.kind == :link {
      here = @follow(here.path, entry.path, edit steps)
    } else if name != "." {
      here = entry
    }
  }

  here
}

fn Walker.follow(edit self, folder: Str, link: Str, edit steps: List<Step>) -> Place {
  if @open_links.any(open => open == link) { fail obstacle(link, :link_loop) }
  if @link_count == max_links { fail obstacle(link, :too_many_links) }
  @link_count += 1

  target = system.decode_file_name(file_details.link_target(system.any_path(link))) catch _ {
    // A repair is pasted into a shell, whose descriptors aren't the launcher's.
    if folder is "/proc/self/fd" | "/proc/thread-self/fd" and by_own_name(link) is some(named) {
      steps.push(:link(link, named.path))
      return named
    }

    // The links in /proc can't be read, and needn't lead to a name. The kernel can follow them.
    @opaque_links.push(link)
    return start_at(link)
  }

  steps.push(:link(link, target))
  @open_links.push(link)
  place = @walk(folder, target, edit steps) catch e {
    fail if e.problem is :missing { obstacle(link, :broken_link(target, e.culprit)) } else { e }
  }

  _ = @open_links.pop()
  place
}

fn Walker.parent_of(self, folder: Str) -> Text {
  (above, some(name)) = folder.cut_last('/') else return join(folder, "..")
  if name == ".." or @opaque_links.any(link => link == folder) { return join(folder, "..") }
  if above.is_empty() { "/" } else { above }
}

// Returns the entry `name` of `folder`, without following a link.
fn look_in(folder: Place, name: Str) -> Place {
  path = join(folder.path, name)
  match FileInfo.stat(:path(system.any_path(path)), false) {
    :ok(metadata) => Place { path, metadata }
    :failed(:missing) => fail obstacle(path, :missing)
    :failed(:denied) if is_denied(folder.path) => {
      fail obstacle(folder.path, :closed_folder(permissions(folder)))
    }
    :failed(:invalid) if system.raw_name_bytes(name).size > max_name_bytes => {
      fail obstacle(path, :name_too_long)
    }
    :failed(reason) => fail obstacle(path, :unexamined(reason))
  }
}

fn start_at(path: Str) -> Place {
  match FileInfo.stat(:path(system.any_path(path)), true) {
    :ok(metadata) => Place { path, metadata }

    // Not even its dot can be looked up in a closed folder.
    :failed(:denied) if path == "." => {
      by_own_name(working_folder_link) else start_at(working_folder_link)
    }
    :failed(reason) => fail obstacle(path, :unexamined(reason))
  }
}

// Returns what a link in /proc leads to, if this user can also reach that by an ordinary path.
fn by_own_name(link: Str) -> Place? {
  :ok(path) = Disk.real_path(system.any_path(link)) else return none
  :ok(metadata) = FileInfo.stat(:path(system.any_path(path)), true) else return none
  :ok(linked) = FileInfo.stat(:path(system.any_path(link)), true) else return none
  if metadata.is_same_file(linked) { Place { path, metadata } } else { none }
}

// Whether the kernel refuses to let this user execute the file, or search the folder. Unlike a
// look at the mode, this counts access lists, capabilities and mount options.
fn is_denied(path: Str) -> Bool {
  FileInfo.check_access(system.any_path(path), :execute) is :failed(:denied)
}

fn permissions(place: Place) -> Permissions {
  Metadata { mode, user, group, .. } = place.metadata
  class: Class = if user == Process.user() {
    :owner
  } else if group == Process.group() or (Process.groups() is :ok(groups) and groups.has(group)) {
    :group
  } else {
    :others
  }

  Permissions { mode, owner: user, class }
}

pub fn join(folder: Str, name: Str) -> Text {
  if folder.ends_with("/") { "{folder}{name}" } else { "{folder}/{name}" }
}

pub fn last_name(path: Str) -> Str { path.cut_last('/').1 else path }

fn obstacle(culprit: Str, take problem: Problem) -> Obstacle { Obstacle { culprit, problem } }
