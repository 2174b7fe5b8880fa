// Helpers that put files on a test's disk, whose working folder is /here.
import file_details
import io
import system

pub fn put(path: Str, contents: [u8], mode: Int = 0o755) {
  if path.cut_last('/') is (folder, some(_)) { io.make_folders(system.any_path(folder)) }
  io.save(system.any_path(path), contents)
  set_mode(path, mode)
}

pub fn set_mode(path: Str, mode: Int) { file_details.chmod(system.any_path(path), mode) }

// The target is stored exactly as it's given.
pub fn link(path: Str, target: Str) {
  file_details.with_parent(system.any_path(path), (folder, name) => {
    expect FileControl.any_link_in(target, folder.handle, name) is :done
  })
}

// Returns an ELF program that has only a header, one segment and its loader's path.
pub fn elf_file(
  machine: u16,
  loader: Str?,
  is_64_bit: Bool = true,
  is_big_endian: Bool = false,
) -> List<u8> {
  (word, header_size, entry_size) = if is_64_bit { (8, 64, 56) } else { (4, 52, 32) }
  stored: List<u8> = if loader is some(path) { concat([path, "\0"]) } else { [] }

  // Each field is a value and its width.
  var fields: List<(Int, Int)> = [(2, 2), (Int(machine), 2), (1, 4), (0, word), (header_size, word)]
  fields.extend([(0, word), (0, 4), (header_size, 2), (entry_size, 2), (1, 2), (0, 6)])
  fields.push((if loader is none { 1 } else { 3 }, 4))
  if is_64_bit { fields.push((0, 4)) }
  fields.extend([(header_size + entry_size, word), (0, word), (0, word), (stored.size, word)])

  var file =
    concat(["\u{7f}ELF", [if is_64_bit { 2 } else { 1 }, if is_big_endian { 2 } else { 1 }]])
  file.grow_to(16, 0)
  for (value, width) in fields {
    bytes = copy u64(value).le_bytes()[..width]
    file.append(if is_big_endian { bytes.reversed() } else { bytes })
  }

  file.grow_to(header_size + entry_size, 0)
  file + stored
}
