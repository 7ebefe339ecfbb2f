// manopts [--json] [PAGE]
//
// Reads the source of a manual page, and prints the options that it defines.
import cli
import io
import system
import ./export
import ./manual { Manual }
import ./report

// Infers a program's options, arguments and allowed values from its manual page.
data Arguments {
  page: cli.FileOrDash?,  // the page's source, which may be gzipped (default: standard input)
  json: Bool,             // write JSON instead of a table
}

Arguments is cli.Cli { page as "PAGE" }

const refused: u8 = 1
const unreadable: u8 = 2
const output_lost: u8 = 3

fn main() -> u8 {
  // Only what was read from the page is printed, apart from the help.
  claim before print(printed, _) {
    any manual.read(_) returned inferred { printed == inferred }
  }

  claim never uses Stdout except [print, cli.read, cli.report]

  arguments = cli.read<Arguments>("manopts") catch e { return cli.report(e) }
  name = arguments.page?.text() else "-"
  bytes = io.reader_or_stdin(arguments.page?.path()).read_all(manual.max_page_mib << 20) catch e {
    if e.reason is :too_large {
      return complain(refused, "{name}: it's larger than {manual.max_page_mib} MiB")
    }

    return complain(unreadable, e.unquoted())
  }

  inferred = manual.read(bytes) catch e { return complain(refused, "{name}: {e.message()}") }
  for include in inferred.unread_includes {
    _ = complain(0, "{name}: line {include.line} includes {include.name}, which wasn't read")
  }

  for spelling in inferred.left_out {
    reason = "it follows what looks like an example or a reference"
    _ = complain(0, "{name}: line {spelling.line}: {spelling.text} was left out, since {reason}")
  }

  print(inferred, as_json: arguments.json) catch e {
    return complain(output_lost, "the output is incomplete: {e.text()}")
  }

  0
}

fn print(inferred: Manual, as_json: Bool) {
  claim if succeeds {
    io.printed() == if as_json { export.text(inferred).bytes } else { report.text(inferred).bytes }
  }

  output = if as_json { export.text(inferred) } else { report.text(inferred) }
  io.with_stdout(add => add(output))
}

// Prints the message on standard error, with any control characters escaped, and returns the code.
fn complain(exit_code: u8, message: Str) -> u8 {
  io.report(exit_code, "manopts: {system.unquoted_line(message)}")
}
