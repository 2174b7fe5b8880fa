// Reads the parts of an ELF file that Linux checks before it commits to running it.
import system
import ./walk

const magic = "\u{7f}ELF"
const max_table_bytes = 65_536  // This limit is Linux's.
const mapped_segment = 1        // PT_LOAD
const loader_segment = 3        // PT_INTERP

pub type Flaw = object_file | core_dump | empty_loader | damaged

// `number` is the header's e_machine. A 64-bit host's name here is the one that uname gives.
pub table Machine | number: u16 | title: Str {
  x86             | 3           | "32-bit x86"
  mips            | 8           | "MIPS"
  powerpc64       | 21          | "64-bit PowerPC"
  s390            | 22          | "IBM Z"
  arm             | 40          | "32-bit ARM"
  x86_64          | 62          | "x86-64"
  aarch64         | 183         | "64-bit ARM"
  riscv           | 243         | "RISC-V"
}

// Whether a kernel for `self` may have been built to run `other`'s programs as well.
pub fn Machine.may_emulate(self, other: u16) -> Bool {
  (self == :x86_64 and other == Machine.x86.number)
    or (self == :aarch64 and other == Machine.arm.number)
}

// A range of a file's bytes. No file is as large as these bounds.
pub data Span { at: Size, size: Size }

type Layout { is_64_bit: Bool, is_big_endian: Bool }

// `table` is where the program headers are.
pub type Header { pub machine: u16, pub table: Span, layout: Layout }

pub fn is_elf(head: [u8]) -> Bool { head.starts_with(magic) }

// `head` is the start of a file.
pub fn parse_header(head: [u8]) -> Header {
  claim never panics

  if not is_elf(head) { fail Flaw.damaged }
  layout = Layout { is_64_bit: head.get(4) == 2, is_big_endian: head.get(5) == 2 }
  match layout.read(head, 16, 2) {
    1 => fail Flaw.object_file
    2 | 3 => {}
    4 => fail Flaw.core_dump
    else => fail Flaw.damaged
  }

  entry_size = layout.read(head, if layout.is_64_bit { 54 } else { 42 }, 2)
  size = layout.read(head, if layout.is_64_bit { 56 } else { 44 }, 2) * layout.entry_size()
  if entry_size != layout.entry_size() or not (0 < size <= max_table_bytes) { fail Flaw.damaged }
  table = Span { at: layout.read_address(head, 28, 32), size }
  Header { machine: u16(layout.read(head, 18, 2)), table, layout }
}

// Returns where the loader's path is stored, or none for a static program. `table` has the bytes
// that the header's `table` spans.
pub fn Header.find_loader(self, table: [u8]) -> Span? {
  claim never panics

  if table.size != @table.size { fail Flaw.damaged }
  for entry in table.chunks(@layout.entry_size()) {
    if @layout.read(entry, 0, 4) != loader_segment { continue }
    size = @layout.read_address(entry, 16, 32)
    if not (2 <= size <= walk.max_path_bytes + 1) { fail Flaw.damaged }
    return Span { at: @layout.read_address(entry, 4, 8), size }
  }

  none
}

// Whether some of what the kernel would map lies beyond the file's end.
pub fn Header.is_cut_short(self, table: [u8], file_size: Int) -> Bool {
  claim never panics

  for entry in table.chunks(@layout.entry_size()) {
    if @layout.read(entry, 0, 4) != mapped_segment { continue }
    size = @layout.read_address(entry, 16, 32)
    if size > 0 and @layout.read_address(entry, 4, 8) + size > file_size { return true }
  }

  false
}

// `stored` has the bytes that were read at `span`.
pub fn loader_path(span: Span, stored: [u8]) -> Text {
  claim never panics

  if stored.size != span.size or stored.last() != 0 { fail Flaw.damaged }
  if stored[0] == 0 { fail Flaw.empty_loader }
  system.decode_file_name(stored.cut(0).0)
}

fn Layout.entry_size(self) -> Size {
  if @is_64_bit { 56 } else { 32 }
}

// Reads an offset or a size, whose position and width depend on the file's class.
fn Layout.read_address(self, bytes: [u8], at_32: Size, at_64: Size) -> Size {
  if @is_64_bit { @read(bytes, at_64, 8) } else { @read(bytes, at_32, 4) }
}

fn Layout.read(self, bytes: [u8], at: Size, width: Size) -> Size {
  field = bytes.slice(at, at + width) else fail Flaw.damaged
  var value: u64 = 0
  for byte in if @is_big_endian { copy field } else { field.reversed() } {
    value = (value << 8) | u64(byte)
  }

  Size.of(value) else fail Flaw.damaged
}
