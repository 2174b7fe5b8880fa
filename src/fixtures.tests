// Helpers that put files on a test's disk, whose working folder is /here.
import file_details
import io
import system

pub fn put(path: Str, contents: [u8], mode: Int = 0o755) {
  if path.cut_last('/') is (folder, some(_)) { io.make_folders(system.any_path(folder)) }
  io.save(system.any_path(path), contents)
  set_mode(path, mode)
}

pub fn set_mode(path: Str, mode: Int) { file_details.chmod(system.any_path(path), mode) }

// The target is stored exactly as it's given.
pub fn link(path: Str, target: Str) {
  file_details.with_parent(system.any_path(path), (folder, name) => {
    expect FileControl.any_link_in(target, folder.handle, name) is :done
  })
}
