import shlex
import system

expect quote("/usr/bin/g++") == "/usr/bin/g++"
expect quote("") == "''"
expect quote("~/my café") == "'~/my café'"
expect quote("it's $(here)") == `'it'\''s $(here)'`
expect quote("/bin/sh\r") == `$'/bin/sh\r'`
expect quote("a'\\\n") == `$'a\x27\\\n'`
expect quote("sh\u{a0}-e") == `$'sh\xc2\xa0-e'`
expect quote(system.decode_file_name([0x1b, 0xff, 'a'])) == `$'\x1b\xffa'`

test "no name can break a line or control the terminal" (name: List<u8>) {
  expect not quote(system.decode_file_name(name)).char_list().any(char => char.is_unsafe_to_print())
}

test "a shell reads a visible name back as one word" (name: Text) {
  if not name.char_list().any(is_hidden) { expect shlex.split(quote(name)) == [name] }
}
