// Puts an obstacle into words, and suggests a repair.
import system
import ./chain { Clue, Obstacle, Permissions }
import ./elf { Machine }
import ./formats { Format }
import ./quoting { is_one_line, quote }
import ./shebang { Shebang }
import ./trace
import ./walk

const preview_bytes = 40
const relative_interpreter = " Linux looks for it in the working folder, and not on PATH."

// - `finding` follows the culprit's name, and says what's wrong with it.
// - `detail` has any further sentences about the cause.
// - `command` is a line for bash that carries out `repair`.
pub data Explanation { finding: Text, detail: Text? = none, repair: Text, command: Text? = none }

pub spec fn Explanation.has_whole_lines(self) -> Bool {
  is_one_line(@finding)
    and is_one_line(@repair)
    and (if @detail is some(detail) { is_one_line(detail) })
    and (if @command is some(command) { is_one_line(command) })
}

// An argument may be huge, and the same as others, so it's named by its position.
pub fn name_culprit(obstacle: Obstacle) -> Text {
  claim is_one_line(result)

  match obstacle.problem {
    :argument_too_long(position, _, _) | :arguments_too_large(position, _, _) => {
      preview = obstacle.culprit.first_bytes(preview_bytes)
      "argument {position} ({quote(preview)}{if preview == obstacle.culprit { "" } else { "..." }})"
    }
    else => quote(obstacle.culprit)
  }
}

pub fn explain(obstacle: Obstacle) -> Explanation {
  claim result.has_whole_lines()

  culprit = name_culprit(obstacle)
  match obstacle.problem {
    :empty_name => Explanation {
      finding: "is an empty name",
      repair: "If the command comes from a variable, check that it is set.",
    }
    :not_on_path(clue) => explain_not_on_path(obstacle.culprit, clue)
    :missing => Explanation {
      finding: "does not exist",
      repair: "Check the path's spelling, and which folder you are in.",
    }
    :broken_link(target, absent) => Explanation {
      finding: "is a broken link",
      detail: "It points to {quote(target)}, but {quote(absent)} does not exist.",
      repair: "Restore {quote(absent)}, or point the link at something that exists.",
    }
    :link_loop => Explanation {
      finding: "is a link that leads back to itself",
      repair: "Point one of the links in the loop at the real file or folder.",
    }
    :too_many_links => Explanation {
      finding: "is one link too many",
      detail: "Linux follows at most {walk.max_links} links in one path.",
      repair: "Point the first link straight at the real file or folder.",
    }
    :not_folder => Explanation {
      finding: "is not a folder",
      detail: "The path has a slash after it.",
      repair: "Correct the path, or the link or #! line that it came from.",
    }
    :closed_folder(permissions) => {
      explain_denial("is a folder that you may not enter", culprit, permissions)
    }
    :name_too_long => Explanation {
      finding: "ends in a name of more than {walk.max_name_bytes} bytes",
      repair: "Correct the name, since no file can have it.",
    }
    :path_too_long => Explanation {
      finding: "is a path of more than {walk.max_path_bytes.with_commas()} bytes",
      repair: "Change to a folder that's nearer to the file, and use a shorter path.",
    }
    :not_regular(kind) => Explanation {
      finding: "is {describe_kind(kind)}, and not a program",
      repair: "Name the program's own file in its place.",
    }
    :not_executable(permissions) => {
      explain_denial("is a file that you may not execute", culprit, permissions)
    }
    :noexec_mount(mount_point) => Explanation {
      finding: "is on a mount that forbids programs",
      detail: "{quote(mount_point)} is mounted with noexec.",
      repair: "Copy the file to another mount, or have root run:",
      command: "mount -o remount,exec {quote(mount_point)}",
    }
    :open_for_writing => Explanation {
      finding: "is open for writing",
      detail: "Linux won't run a file that may be changing.",
      repair: "Wait until the writer has closed it. To see which process that is:",
      command: "fuser -v {culprit}",
    }
    :carriage_return(interpreter, ends_line) => Explanation {
      finding: "has a carriage return in its #! line",
      detail: "The return is taken as part of the name, so the search is for {quote(interpreter)}.",
      repair: "Give the file Unix line endings:",
      command: sed(if ends_line { `s/\r\s*$//` } else { `s/\r*$//; s/\r/\n/g` }, culprit),
    }
    :missing_interpreter(script, has_argument, namesake) => Explanation {
      finding: "does not exist",
      detail: "It is the interpreter that the #! line of {quote(script)} names."
        + if obstacle.culprit.starts_with("/") { "" } else { relative_interpreter },
      repair: if namesake is some(path) and has_argument {
        "PATH has {quote(path)}, which could take its place in that line."
      } else if namesake is some(path) {
        "PATH has {quote(path)}, so the line could be #!/usr/bin/env {quote(walk.last_name(path))}"
      } else {
        "Install it, or put the full path of an installed interpreter in that line."
      },
    }
    :unsplit_words(argument) => Explanation {
      finding: "gives env {quote(argument)} as one name",
      detail: "Linux passes all that follows the interpreter as a single argument.",
      repair: "Have env split it:",
      command: sed(`1s/env/env -S/`, culprit),
    }
    :env_loop(line) => explain_env_loop(line, culprit)
    :bad_interpreter_line(:no_interpreter) => Explanation {
      finding: "has a #! line that names no interpreter",
      repair: "Put the interpreter's path after the #!, as in #!/bin/sh.",
    }
    :bad_interpreter_line(:cut_off) => Explanation {
      finding: "has a #! line that is too long",
      detail: "Linux reads only the first {shebang.head_bytes} bytes of a script, "
        + "and the interpreter's path has to end within them.",
      repair: "Remove any blanks before the path, or use a shorter path, such as a link's.",
    }
    :interpreter_loop(interpreter) => Explanation {
      finding: "closes a loop of interpreters",
      detail: "Its #! line leads back to {quote(interpreter)}.",
      repair: "Name a compiled program in one of the loop's #! lines.",
    }
    :too_many_scripts => Explanation {
      finding: "is one script too many",
      detail: "Linux follows at most {trace.max_scripts} #! lines in a row.",
      repair: "Name a compiled program in an earlier #! line.",
    }
    :wrong_format(format) => explain_format(format, culprit)
    :bad_elf(:object_file) => Explanation {
      finding: "is an object file, and not a program",
      repair: "Link it, as by leaving out the compiler's -c.",
    }
    :bad_elf(:core_dump) => Explanation {
      finding: "is a core dump, and not a program",
      repair: "Open it in a debugger, or run the program that left it.",
    }
    :bad_elf(:empty_loader) => Explanation {
      finding: "asks for a loader whose path is empty",
      repair: "Link it again, with a path for --dynamic-linker.",
    }
    :bad_elf(:damaged) => Explanation {
      finding: "is a damaged or incomplete program",
      detail: "Its ELF headers are invalid, or the file ends in the middle of them.",
      repair: "Copy, download or build it again.",
    }
    :wrong_machine(built_for, host) => Explanation {
      finding: "is built for {describe_machine(built_for)}, but this machine is {host.title}",
      repair: "Get a build for {host.title}, or run it under an emulator.",
    }
    :missing_loader(program) => Explanation {
      finding: "does not exist",
      detail: "It is the loader that {quote(program)} was linked to use.",
      repair: "Install the C library that has this loader, or get a build for this system.",
    }
    :bad_loader(program) => Explanation {
      finding: "is not a loader that {quote(program)} can use",
      detail: "A loader has to be an intact ELF file for the same machine.",
      repair: "Install the C library that has this loader again.",
    }
    :argument_too_long(_, bytes, limit) => Explanation {
      finding: "is too long",
      detail: "It has {bytes.with_commas()} bytes, and the limit for one is {limit.with_commas()}.",
      repair: "Pass that data in a file, or on standard input.",
    }
    :arguments_too_large(_, total, limit) => Explanation {
      finding: "is the first that does not fit",
      detail: "The arguments and the environment take {total.with_commas()} bytes, "
        + "and the limit is {limit.with_commas()}.",
      repair: "Remove at least {(total - limit).with_commas()} of those bytes, "
        + "or run the command in batches with xargs.",
    }
    :unexamined(reason) => Explanation {
      finding: "could not be examined: {reason}",
      repair: "Try again as a user who may read it.",
    }
  }
}

fn explain_not_on_path(name: Str, clue: Clue) -> Explanation {
  claim result.has_whole_lines()

  finding = "was not found on PATH"
  match clue {
    :carriage_return => Explanation {
      finding,
      detail: "The name ends in a carriage return.",
      repair: "Give Unix line endings to the file that the name came from.",
    }
    :in_working_folder => Explanation {
      finding,
      detail: "It is in the working folder, which PATH doesn't list.",
      repair: "Name it as {quote("./{name}")}",
    }
    :tilde(entry) => Explanation {
      finding,
      detail: "PATH has {quote(entry)}, but only a shell takes ~ for your home folder.",
      repair: "Write $HOME in place of ~ where PATH is set.",
    }
    :closed_folder(folder, permissions) => {
      denial = explain_denial(finding, quote(folder), permissions)
      Explanation {
        ..denial,
        detail: "It may be below {quote(folder)}, a folder that you may not enter.",
        repair: "If it isn't there, install it. If it is, open that folder. {denial.repair}",
      }
    }
    :bad_link(link) => Explanation {
      finding,
      detail: "Part of PATH can't be searched, since the link {quote(link)} leads nowhere.",
      repair: "Mend that link if the command belongs there, and otherwise install the command.",
    }
    :no_clue => Explanation {
      finding,
      repair: "Check its spelling, install it, or add its folder to PATH.",
    }
  }
}

fn explain_denial(finding: Str, culprit: Str, permissions: Permissions) -> Explanation {
  claim if is_one_line(finding) and is_one_line(culprit) { result.has_whole_lines() }

  Permissions { mode, owner, class } = permissions
  detail = "Its mode is {octal(mode)}, and it belongs to user {owner}."
  if (mode & class.execute_bit) != 0 {
    return Explanation {
      finding,
      detail: "{detail} That mode would allow it, so some other rule forbids it.",
      repair: "Look at its access list, and then at its mount and any security policy:",
      command: "getfacl {culprit}",
    }
  }

  Explanation {
    finding,
    detail,
    repair: if class == :owner { "Add the permission:" } else { "Have its owner or root run:" },
    command: "chmod {class.letter}+x {culprit}",
  }
}

fn explain_env_loop(line: Shebang, culprit: Str) -> Explanation {
  claim if is_one_line(culprit) { result.has_whole_lines() }

  finding = "would be run again by env for ever"
  if line.argument is some(argument) and argument.words().any(word => not word.has('=')) {
    edit_line = if shebang.is_env(line.interpreter) {
      `1s/env/env -S/`
    } else {
      `1s/#!\s*\S*/& -S/`
    }

    return Explanation {
      finding,
      detail: "Env takes {quote(argument)} for one variable, and the script for the command.",
      repair: "Have env split the line's words:",
      command: sed(edit_line, culprit),
    }
  }

  Explanation {
    finding,
    detail: "Its #! line gives env no command, so env takes the script for one.",
    repair: "Name an interpreter in that line, as in #!/usr/bin/env sh.",
  }
}

fn explain_format(format: Format, culprit: Str) -> Explanation {
  claim if is_one_line(culprit) { result.has_whole_lines() }

  replace_it = "Get a build of the program for Linux."
  match format {
    :empty => Explanation { finding: "is empty", repair: "Copy, download or build it again." }
    :byte_order_mark => Explanation {
      finding: "has a byte order mark before its #!",
      repair: "Remove those three invisible bytes:",
      command: sed(`1s/^\xef\xbb\xbf//`, culprit),
    }
    :late_interpreter_line => Explanation {
      finding: "has blank space before its #!",
      repair: "Make the #! the file's first two bytes:",
      command: sed(`0,/#!/{/#!/!d; s/^[^#]*//}`, culprit),
    }
    :text => Explanation {
      finding: "is text with no #! line",
      detail: "A shell may run such a file itself, but the kernel won't.",
      repair: "Add a first line that names its interpreter, such as #!/bin/sh.",
    }
    :windows => Explanation { finding: "looks like a Windows program", repair: replace_it }
    :macos => Explanation { finding: "looks like a macOS program", repair: replace_it }
    :unknown => Explanation {
      finding: "is neither a script nor a Linux program",
      repair: "Check that it's the right file, and that it has been unpacked.",
    }
  }
}

fn sed(script: Str, culprit: Str) -> Text { "sed -i '{script}' {culprit}" }

fn octal(mode: Int) -> Text {
  claim is_one_line(result)

  mode.to_radix(8, 3)
}

fn describe_machine(number: u16) -> Text {
  claim is_one_line(result)

  Machine.all.first_where(machine => machine.number == number)?.title else "machine type {number}"
}

table describe_kind(kind: system.FileKind) -> Str {
  :folder                       => "a folder"
  :pipe                         => "a pipe"
  :socket                       => "a socket"
  :char_device or :block_device => "a device"
  :file or :link or :unknown    => "a special file"
}
