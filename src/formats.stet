// Says what a file seems to be, when it's neither a script nor an ELF file.

pub type Format = empty | byte_order_mark | late_interpreter_line | windows | macos | text | unknown

// `head` is the start of the file.
pub fn recognize(head: [u8]) -> Format {
  if head.is_empty() { return :empty }
  if head.starts_with("\u{feff}#!") { return :byte_order_mark }
  if head.trim_start().starts_with("#!") { return :late_interpreter_line }
  if not head.has(0) and head.trim_partial_char().utf8() is not none { return :text }
  if head.starts_with("MZ") { return :windows }
  if head.le32(0) is some(0xfeedface | 0xfeedfacf) { return :macos }
  :unknown
}

expect recognize("") == :empty
expect recognize("\u{feff}#!/bin/sh\n") == :byte_order_mark
expect recognize("\n #!/bin/sh\n") == :late_interpreter_line
expect recognize("MZ=1\n") == :text
expect recognize("MZ\0\0") == :windows
expect recognize([0xcf, 0xfa, 0xed, 0xfe]) == :macos
expect recognize([0x1f, 0x8b, 8]) == :unknown
