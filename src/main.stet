// backindex [--order word|letter] [--ranges chicago|minimal|full|two-digit] [FILE]
//
// Reads the arguments and the input, and prints the index or the failure.
import io
import system { Setting }
import unix { Stderr }
import ./collation { Order }
import ./index
import ./pages { RangeStyle }
import ./problems { Problem }

const max_input_bytes = 16_777_216

// `file` is none for standard input.
data Command { options: index.Options, file: Setting? }

// std/cli would also take `--help`, `--` and `--order=word`, which the spec makes unknown options.
fn parse_arguments(arguments: [Setting]) -> Command? {
  var order: Order? = none, ranges: RangeStyle? = none, file: Setting? = none, at = 0
  while arguments.get(at) is some(argument) {
    if argument == "--order" and order is none {
      order = try Order.from_name(try arguments.get(at + 1))
      at += 2
    } else if argument == "--ranges" and ranges is none {
      ranges = try RangeStyle.from_name(try arguments.get(at + 1))
      at += 2
    } else if (argument == "-" or not argument.starts_with("-")) and file is none {
      file = argument
      at += 1
    } else {
      return none
    }
  }

  if file is some(name) and name == "-" { file = none }
  Command { options: index.Options { order: order else :word, ranges: ranges else :chicago }, file }
}

fn read_input(file: Setting?) -> List<u8> {
  reader = if file is some(name) { io.reader("{name}") } else { io.stdin() }
  reader.read_all(max_input_bytes)
}

// Writes the message exactly as it is, since the log would escape and shorten names.
fn report(exit_code: u8, message: [u8]) -> u8 {
  _ = Stderr.write(concat([message, "\n"]))  // If this fails, there's nowhere left to say so.
  exit_code
}

fn report_read_error(error: io.Error, file: Setting?) -> u8 {
  name = if file is some(named) { named.exact_bytes() } else { copy "-".bytes }
  match error.reason {
    :too_large => report(1, "too large")
    :missing | :not_folder => report(3, concat(["missing: ", name]))
    :invalid if name.is_empty() => report(3, "missing: ")  // No file has an empty name.
    else => report(3, concat(["unreadable: ", name]))
  }
}

fn report_problem(problem: Problem) -> u8 {
  match problem {
    :malformed(line_number) => report(1, "malformed: line {line_number}")
    :conflict(line_number) => report(4, "conflict: line {line_number}")
    :unknown_target(line_number) => report(4, "unknown target: line {line_number}")
    :circular(names) => report(4, names.map(name => "circular: {name}").join("\n"))
  }
}

fn main() -> u8 {
  // **P6.** Success prints just the index of all that was read, with the options that were given,
  // and any failure but `unwritable` prints nothing.
  claim if result == 0 {
    any parse_arguments(_) returned some(given) {
      any io.Reader.read_all(_, _) returned bytes {
        any index.format(formatted, options) returned text {
          formatted == bytes and options == given.options and io.printed() == text
        }
      }
    }
  }

  claim if 1 <= result <= 4 { io.printed() == "" }

  // Any input that can be read is formatted, and its index is printed unless the writing fails.
  claim index.format called or read_input failed _ or parse_arguments returned none
  claim (1 <= result <= 4) == not index.format returned _
  claim result <= 4 or (result == 5 and io.with_stdout failed _)

  command = parse_arguments(Env.args()) else return report(2, "usage: backindex [options] [FILE]")
  input = read_input(command.file) catch error { return report_read_error(error, command.file) }
  output = index.format(input, command.options) catch problem { return report_problem(problem) }
  io.with_stdout(add => add(output)) catch _ { return report(5, "unwritable: standard output") }
  0
}
