import ./fixtures { elf_file }

fn loader_of(file: [u8]) -> Text? {
  header = parse_header(file)
  span = try header.find_loader(bytes_at(file, header.table))
  loader_path(span, bytes_at(file, span))
}

fn bytes_at(file: [u8], span: Span) -> [u8] {
  file[min(span.at, file.size)..].first_items(span.size)
}

test "the machine and the loader are read in every class and byte order" {
  file = elf_file(183, "/lib/ld.so", is_64_bit: each(true, false), is_big_endian: each(true, false))
  expect parse_header(file).machine == 183
  expect loader_of(file) == "/lib/ld.so"
}

expect loader_of(elf_file(62, none)) is none

test "only a program or a shared object can be run" {
  var file = elf_file(62, none)
  file[16] = 1
  expect loader_of(file) fails Flaw.object_file
  file[16] = 4
  expect loader_of(file) fails Flaw.core_dump
}

test "a file that's cut off anywhere is damaged" {
  file = elf_file(62, "/ld")
  for size in 0..file.size { expect loader_of(file[..size]) fails Flaw.damaged }
}

test "no damage makes the reader panic" (changes: List<(u8, u8)>, is_64_bit: Bool) {
  var file = elf_file(62, "/lib/ld.so", is_64_bit)
  for (at, byte) in changes { file[Int(at) % file.size] = byte }
  _ = loader_of(file) catch _ {}
}
