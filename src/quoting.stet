// Shows a name so that it's exact, visible, and safe to paste into bash.
import system

const plain_bytes = ascii_set_where(c => {
  c is 'a'..='z' | 'A'..='Z' | '0'..='9' | '/' | '.' | '_' | '-' | '+' | ',' | ':' | '@'
})

// Whether these bytes have no ASCII control, such as a line break or the start of an escape code.
pub spec fn is_one_line(bytes: [u8]) -> Bool {
  every byte in bytes { byte >= 0x20 and byte != 0x7f }
}

// Returns `name`, which is in `decode_file_name`'s form, as one shell word.
pub fn quote(name: Str) -> Text {
  claim is_one_line(result)

  if not name.is_empty() and name.bytes.all(byte => plain_bytes.has(byte)) { return name }
  if name.char_list().any(is_hidden) { return "$'{escaped(name)}'" }
  "'{name.replace("'", `'\''`)}'"
}

// Whether a terminal would act on this character, or show it as a blank or not at all. Those are
// often the whole reason that a name isn't found.
fn is_hidden(char: Char) -> Bool {
  char.is_unsafe_to_print()
    or Int(char) is 0xa0 | 0xad | 0x2000..=0x200f | 0x202f | 0x205f..=0x2064 | 0x3000 | 0xfeff
}

// Returns the inside of a `$'…'` string. It has no quote mark, not even after a backslash, since a
// shell that lacks such strings, as dash does, would end the word there and run the rest.
fn escaped(name: Str) -> Text {
  claim is_one_line(result)

  var text = ""
  for char in name.chars {
    match char {
      '\r' => text.add(`\r`)
      '\n' => text.add(`\n`)
      '\t' => text.add(`\t`)
      '\\' => text.add(`\\`)
      '\'' => text.add(`\x27`)
      else => if is_hidden(char) {
        for byte in system.raw_name_bytes("{char}") { text.add("\\x{Int(byte).hex(2)}") }
      } else {
        text.push_char(char)
      }
    }
  }

  text
}
