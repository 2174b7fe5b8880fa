fn wanted(argument: Str) -> Text? {
  wanted_name(Shebang { interpreter: "/usr/bin/env", argument })
}

expect wanted("python3") == "python3"
expect wanted("python3 -u\r") == "python3 -u\r"
expect wanted("-S python3 -u") == "python3"
expect wanted("-Spython3") == "python3"
expect wanted_name(Shebang { interpreter: "/usr/bin/env" }) is none
expect wanted_name(Shebang { interpreter: "/opt/env", argument: "python3" }) is none

expect wanted("-S sh\u{b}-e") is none

test "nothing is foreseen for a line that may mean something else" {
  expect wanted(each("-i", "A=b", "-S", "-S -i sh", "-S PATH=/opt sh", "-S 'sh'", "-S sh\r"))
    is none
}
