// manopts [--json] [PAGE]
// manopts --suggest LINE [PAGE]
//
// Reads the source of a manual page, and prints the options that it defines.
import cli
import io
import system
import ./budget { TooManyFindings }
import ./export
import ./manual { Manual, Refusal }
import ./report
import ./suggest

// Infers a program's options, arguments and allowed values from its manual page.
data Arguments {
  page: cli.FileOrDash?,  // the page's source, which may be gzipped (default: standard input)
  json: Bool,             // write JSON instead of a table
  suggest: cli.AnyText?,  // list what the last word of this command line could become
} where not (json and suggest is not none), "--json and --suggest can't be combined"

Arguments is cli.Cli { page as "PAGE", suggest as "--suggest LINE" }

const refused: u8 = 1
const unreadable: u8 = 2
const output_lost: u8 = 3

data Problem { exit_code: u8, message: Text }

fn main() -> u8 {
  // Only what was read from the page is printed, apart from the help.
  claim before print(printed, _) {
    any manual.read(_) returned inferred { printed == inferred }
  }

  claim before print_lines(lines) {
    any suggest.for_line(_, table) returned suggestions {
      lines == suggestions and any manual.read(_) returned inferred { table == inferred.options }
    }
  }

  claim never uses Stdout except [print, print_lines, cli.read, cli.report]

  arguments = cli.read<Arguments>("manopts") catch e { return cli.report(e) }
  {
    inferred = load(arguments.page)
    if arguments.suggest is some(line) {
      suggestions = suggest.for_line(line.text(), inferred.options) catch TooManyFindings(_) {
        fail refusal_of(arguments.page, :too_many_findings)
      }

      print_lines(suggestions)
    } else {
      print(inferred, as_json: arguments.json)
    }
  } catch e {
    return match e {
      Problem(problem) => complain(problem.exit_code, problem.message)
      io.Error(error) => complain(output_lost, "the output is incomplete: {error.text()}")
    }
  }

  0
}

// Reads a page, and writes its warnings.
fn load(page: cli.FileOrDash?) -> Manual {
  name = name_of(page)
  bytes = io.reader_or_stdin(page?.path()).read_all(manual.max_page_mib << 20) catch e {
    if e.reason is :too_large {
      fail Problem {
        exit_code: refused,
        message: "{name}: it's larger than {manual.max_page_mib} MiB",
      }
    }

    fail Problem { exit_code: unreadable, message: e.unquoted() }
  }

  inferred = manual.read(bytes) catch e { fail refusal_of(page, e) }
  for include in inferred.unread_includes {
    _ = complain(0, "{name}: line {include.line} includes {include.name}, which wasn't read")
  }

  for spelling in inferred.left_out {
    reason = "it follows what looks like an example or a reference"
    _ = complain(0, "{name}: line {spelling.line}: {spelling.text} was left out, since {reason}")
  }

  inferred
}

fn name_of(page: cli.FileOrDash?) -> Text { page?.text() else "-" }

fn refusal_of(page: cli.FileOrDash?, reason: Refusal) -> Problem {
  Problem { exit_code: refused, message: "{name_of(page)}: {reason.message()}" }
}

fn print(inferred: Manual, as_json: Bool) {
  claim if succeeds {
    io.printed() == if as_json { export.text(inferred).bytes } else { report.text(inferred).bytes }
  }

  output = if as_json { export.text(inferred) } else { report.text(inferred) }
  io.with_stdout(add => add(output))
}

fn print_lines(lines: [Text]) {
  claim if succeeds { io.printed() == lines.flat_map(line => "{line}\n".bytes) }

  io.with_stdout(add => for line in lines { add("{line}\n") })
}

// Prints the message on standard error, with any control characters escaped, and returns the code.
fn complain(exit_code: u8, message: Str) -> u8 {
  io.report(exit_code, "manopts: {system.unquoted_line(message)}")
}
