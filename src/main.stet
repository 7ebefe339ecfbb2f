// manopts [--json] [PAGE]
// manopts --suggest LINE [PAGE]
// manopts --bash PAGE...
//
// Reads the source of a manual page, and prints the options that it defines.
import cli
import io
import system
import ./bash
import ./budget { TooManyFindings }
import ./export
import ./manual { Manual, Refusal }
import ./report
import ./suggest

// Infers a program's options, arguments and allowed values from its manual page.
data Arguments {
  pages: List<cli.FileOrDash>,  // the page's source, which may be gzipped (default: standard input)
  json: Bool,                   // write JSON instead of a table
  suggest: cli.AnyText?,        // list what the last word of this command line could become
  bash: Bool,                   // write a script that has Bash suggest from one or more pages
}

Arguments is cli.Cli { pages as "PAGE", suggest as "--suggest LINE" }

fn Arguments.mistake(self) -> LogLine? {
  if [@json, @suggest is not none, @bash].count(is_given => is_given) > 1 {
    "--json, --suggest and --bash can't be combined"
  } else if @bash and (@pages.is_empty() or @pages.any(page => page.file() is none)) {
    "--bash needs one or more files, and can't read standard input"
  } else if not @bash and @pages.size > 1 {
    "too many arguments for [PAGE]: expected at most 1"
  } else {
    none
  }
}

const refused: u8 = 1
const unreadable: u8 = 2
const output_lost: u8 = 3

data Problem { exit_code: u8, message: Text }

fn main() -> u8 {
  // Only what was read from the page is printed, apart from the help.
  claim before print(printed, _) {
    any manual.read(_) returned inferred { printed == inferred }
  }

  claim before print_lines(lines) {
    any suggest.for_line(_, table) returned suggestions {
      lines == suggestions and any manual.read(_) returned inferred { table == inferred.options }
    }
  }

  claim never uses Stdout except [print, print_lines, print_script, cli.read, cli.report]

  arguments = cli.read<Arguments>("manopts") catch e { return cli.report(e) }
  if arguments.mistake() is some(mistake) { return cli.report(cli.invalid("manopts", mistake)) }
  run(arguments) catch e {
    match e {
      Problem(problem) => complain(problem.exit_code, problem.message)
      io.Error(error) => complain(output_lost, "the output is incomplete: {error.text()}")
    }
  }
}

fn run(arguments: Arguments) -> u8 {
  if arguments.bash { return set_up_bash(arguments.pages) }
  page = arguments.pages.first()
  inferred = load(page)
  if arguments.suggest is some(line) {
    suggestions = suggest.for_line(line.text(), inferred.options) catch TooManyFindings(_) {
      fail refusal_of(page, :too_many_findings)
    }

    print_lines(suggestions)
  } else {
    print(inferred, as_json: arguments.json)
  }

  0
}

// A page is read even if its command already has one, for its messages and its exit code.
fn set_up_bash(pages: [cli.FileOrDash]) -> u8 {
  var completions = List<bash.Completion>(), served = Set<Text>(), exit_code: u8 = 0
  for page in pages {
    path = {
      _ = load(page)
      absolute_path(page)
    } catch problem {
      exit_code = max(exit_code, complain(problem.exit_code, problem.message))
      continue
    }

    command = bash.command_of(page.text())
    if not served.has(command) { completions.push(bash.Completion { command, path }) }
    served.add(command)
  }

  print_script(completions)
  exit_code
}

// One that's absolute already keeps its links, so that an upgrade may point them elsewhere.
fn absolute_path(page: cli.FileOrDash) -> Text {
  if page.text().starts_with("/") { return page.text() }
  io.real_path(page.path() else panic("--bash refuses -")) catch e {
    fail Problem { exit_code: unreadable, message: e.unquoted() }
  }
}

// Reads a page, and writes its warnings.
fn load(page: cli.FileOrDash?) -> Manual {
  name = name_of(page)
  bytes = io.reader_or_stdin(page?.path()).read_all(manual.max_page_mib << 20) catch e {
    if e.reason is :too_large {
      fail Problem {
        exit_code: refused,
        message: "{name}: it's larger than {manual.max_page_mib} MiB",
      }
    }

    fail Problem { exit_code: unreadable, message: e.unquoted() }
  }

  inferred = manual.read(bytes) catch e { fail refusal_of(page, e) }
  for include in inferred.unread_includes {
    _ = complain(0, "{name}: line {include.line} includes {include.name}, which wasn't read")
  }

  for spelling in inferred.left_out {
    reason = "it follows what looks like an example or a reference"
    _ = complain(0, "{name}: line {spelling.line}: {spelling.text} was left out, since {reason}")
  }

  inferred
}

fn name_of(page: cli.FileOrDash?) -> Text { page?.text() else "-" }

fn refusal_of(page: cli.FileOrDash?, reason: Refusal) -> Problem {
  Problem { exit_code: refused, message: "{name_of(page)}: {reason.message()}" }
}

fn print(inferred: Manual, as_json: Bool) {
  claim if succeeds {
    io.printed() == if as_json { export.text(inferred).bytes } else { report.text(inferred).bytes }
  }

  output = if as_json { export.text(inferred) } else { report.text(inferred) }
  io.with_stdout(add => add(output))
}

fn print_lines(lines: [Text]) {
  claim if succeeds { io.printed() == lines.flat_map(line => "{line}\n".bytes) }

  io.with_stdout(add => for line in lines { add("{line}\n") })
}

fn print_script(completions: [bash.Completion]) {
  claim if succeeds { io.printed() == bash.script(completions) }

  output = bash.script(completions)
  io.with_stdout(add => add(output))
}

// Prints the message on standard error, with any control characters escaped, and returns the code.
fn complain(exit_code: u8, message: Str) -> u8 {
  io.report(exit_code, "manopts: {system.unquoted_line(message)}")
}
