expect parse("echo\n") is none
expect parse(" #!/bin/sh\n") is none
expect parse("#!/bin/sh") == Shebang { interpreter: "/bin/sh" }
expect parse("#! \t/bin/sh \t\n-e") == Shebang { interpreter: "/bin/sh" }
expect parse("#!/bin/sh  -e -u \n") == Shebang { interpreter: "/bin/sh", argument: "-e -u" }
expect parse("#!/bin/sh\r\n") == Shebang { interpreter: "/bin/sh\r" }
expect parse("#!/bin/sh \r\n") == Shebang { interpreter: "/bin/sh", argument: "\r" }
expect parse("#!/bin/sh\0 -e\n") == Shebang { interpreter: "/bin/sh" }
expect parse("#!/bin/sh -e ") == Shebang { interpreter: "/bin/sh", argument: "-e " }
expect parse("#!/bin/sh \0\n") == Shebang { interpreter: "/bin/sh", argument: "" }
expect parse("#!") fails LineError.no_interpreter
expect parse("#! \n/bin/sh") fails LineError.no_interpreter

test "an interpreter has to fit in the kernel's buffer, but an argument is cut to fit" {
  longest = "x".repeat(253)
  expect parse("#!{longest}{each("", "\n", " -e\n")}") == Shebang { interpreter: longest }
  expect parse("#!{longest}x\n") fails LineError.cut_off
  expect parse("#!sh {longest}\n") == Shebang { interpreter: "sh", argument: "x".repeat(250) }
}

test "any line gives one word as the interpreter, or an error" (line: List<u8>, padding: u8) {
  parsed = parse(concat(["#!", "/".repeat(padding), line])) catch _ { return }
  expect parsed is some(found)
    and not found.interpreter.is_empty()
    and not found.interpreter.bytes.any(byte => byte is ' ' | '\t' | '\n' | 0)
}
