// Puts an obstacle into words, and suggests a repair.
import system
import ./chain { Obstacle, Permissions }
import ./quoting { quote }
import ./walk

// - `finding` follows the culprit's name, and says what's wrong with it.
// - `detail` has any further sentences about the cause.
// - `command` is a line for bash that carries out `repair`.
pub data Explanation { finding: Text, detail: Text? = none, repair: Text, command: Text? = none }

pub fn explain(obstacle: Obstacle) -> Explanation {
  culprit = quote(obstacle.culprit)
  match obstacle.problem {
    :missing => Explanation {
      finding: "does not exist",
      repair: "Check the path's spelling, and which folder you are in.",
    }
    :broken_link(target, absent) => Explanation {
      finding: "is a broken link",
      detail: "It points to {quote(target)}, but {quote(absent)} does not exist.",
      repair: "Restore {quote(absent)}, or point the link at something that exists.",
    }
    :link_loop => Explanation {
      finding: "is a link that leads back to itself",
      repair: "Point one of the links in the loop at the real file or folder.",
    }
    :too_many_links => Explanation {
      finding: "is one link too many",
      detail: "Linux follows at most {walk.max_links} links in one path.",
      repair: "Point the first link straight at the real file or folder.",
    }
    :not_folder => Explanation {
      finding: "is not a folder",
      detail: "The path has a slash after it.",
      repair: "Correct the path, or put a folder in place of {culprit}.",
    }
    :closed_folder(permissions) => {
      explain_denial("is a folder that you may not enter", culprit, permissions)
    }
    :name_too_long => Explanation {
      finding: "ends in a name of more than {walk.max_name_bytes} bytes",
      repair: "Correct the name, since no file can have it.",
    }
    :path_too_long => Explanation {
      finding: "is a path of more than {walk.max_path_bytes.with_commas()} bytes",
      repair: "Change to a folder that's nearer to the file, and use a shorter path.",
    }
    :not_regular(kind) => Explanation {
      finding: "is {describe_kind(kind)}, and not a program",
      repair: "Name the program's own file in its place.",
    }
    :not_executable(permissions) => {
      explain_denial("is a file that you may not execute", culprit, permissions)
    }
    :unexamined(reason) => Explanation {
      finding: "could not be examined: {reason}",
      repair: "Try again as a user who may read it.",
    }
  }
}

fn explain_denial(finding: Str, culprit: Str, permissions: Permissions) -> Explanation {
  Permissions { mode, owner, class } = permissions
  detail = "Its mode is {mode.to_radix(8, 3)}, and it belongs to user {owner}."
  if (mode & class.execute_bit) != 0 {
    return Explanation {
      finding,
      detail: "{detail} That mode would allow it, so some other rule forbids it.",
      repair: "Look at its access list, and then at its mount and any security policy:",
      command: "getfacl {culprit}",
    }
  }

  Explanation {
    finding,
    detail,
    repair: if class == :owner { "Add the permission:" } else { "Have its owner or root run:" },
    command: "chmod {class.letter}+x {culprit}",
  }
}

table describe_kind(kind: system.FileKind) -> Str {
  :folder                       => "a folder"
  :pipe                         => "a pipe"
  :socket                       => "a socket"
  :char_device or :block_device => "a device"
  :file or :link or :unknown    => "a special file"
}
