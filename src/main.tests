// The command line, its input, its messages and its exit codes, with the real main on a simulated
// machine. pages.tests has what it finds in a page.
import gzip
import server/scenarios { CommandResult, run_command, start_command, write_file }
import ./commands { warning }

const nilai: [u8] = embed "../examples/nilai.1"
const nilai_report: [u8] = embed "../examples/nilai.txt"

fn with_tool(scene: fn()) {
  scenarios.run(main, autostart: false, () => {
    write_file("nilai.1", nilai)
    scene()
  })
}

fn refusal(message: Str) -> CommandResult {
  CommandResult { exit_code: 1, stderr: "manopts: -: {message}\n" }
}

test "a page is read from a file, a gzipped file or standard input" with scenarios {
  with_tool(() => {
    expected = CommandResult { stdout: nilai_report.utf8_lossy() }
    write_file("nilai.1.gz", gzip.compress(nilai))
    expect run_command("nilai.1") == expected
    expect run_command("nilai.1.gz") == expected
    expect run_command("", input: nilai.utf8_lossy()) == expected
    expect run_command("-", input: nilai.utf8_lossy().replace("\n", "\r\n")) == expected
  })
}

test "--json writes JSON" with scenarios {
  with_tool(() => {
    expect run_command("--json nilai.1")
      == CommandResult { stdout: export.text(manual.read(nilai)) }
  })
}

test "what can't be read is refused, and never given an empty table" with scenarios {
  with_tool(() => {
    expect run_command("x")
      == CommandResult { exit_code: 2, stderr: "manopts: x: no such file or folder\n" }
    expect run_command("", input: "")
      == refusal("it has no .SH heading, so it isn't the source of a manual page")
    for page in [
      ".Dd May 1\n.Sh NAME\n",
      ".Dd May 1, 2020\n.Dt X 1\n.Sh OPTIONS\n.It Fl a\nShow all.\n",
    ] {
      expect run_command("", input: page)
        == refusal("it's written with the mdoc macros, and only the man macros can be read")
    }

    expect run_command("", input: ".so man1/test.1\n")
      == refusal("it only points to man1/test.1, so read that page")
    expect run_command("", input: ".ds a \\\\*a\n.SH \\*a\n")
      == refusal("its strings or macros expand without end")
    write_file("cut.gz", gzip.compress(nilai)[..40])
    expect run_command("cut.gz") == CommandResult {
      exit_code: 1,
      stderr: "manopts: cut.gz: it's compressed, but is damaged or unpacks to over 16 MiB\n",
    }
  })
}

test "an included file is named, and not read" with scenarios {
  with_tool(() => {
    result = run_command("", input: ".SH OPTIONS\n.so nilai.1\n")
    expect result.stdout.starts_with("The page defines no options.\n")
    expect result.stderr == "manopts: -: line 2 includes nilai.1, which wasn't read\n"
  })
}

test "a page in Latin-1 is read" {
  page = concat([".SH OPTIONS\n.IP -a\ncaf", [0xe9]])
  expect manual.read(page).options[0].description == "café"
}

test "a reader that goes away ends the tool with 141" with scenarios {
  with_tool(() => {
    process = start_command("nilai.1")
    process.close_output()
    expect process.wait_for_exit(1m) == 141
  })
}

test "--suggest lists what the last word could become" with scenarios {
  with_tool(() => {
    expect run_command("--suggest 'nilai --' nilai.1")
      == CommandResult { stdout: "--diam\n--kelas=\n--urut=\n--warna\n--warna=\n" }
    expect run_command("--suggest 'nilai -qu '", input: nilai)
      == CommandResult { stdout: "absen\nnama\nnilai\n" }
    expect run_command("--suggest 'nilai --warna ' nilai.1") == CommandResult {}
    expect run_command("--suggest '' nilai.1") == CommandResult {}
    expect run_command("--suggest --json nilai.1") == CommandResult {}
  })
}

test "--suggest gives the same warnings and refusals as the table" with scenarios {
  with_tool(() => {
    write_file("x.1", ".SH OPTIONS\n.IP -a\nx\n.PP\nFor example:\n.IP -z\nzap\n")
    expect run_command("--suggest 'x -' x.1")
      == CommandResult { stdout: "-a\n", stderr: warning(6, "-z") }
    expect run_command("--suggest 'x -' x") == run_command("x")
    expect run_command("--suggest 'x -'", input: "") == run_command("", input: "")
  })
}

fn misuse(message: Str) -> CommandResult {
  CommandResult { exit_code: 2, stderr: "manopts: {message} (see --help)\n" }
}

test "a wrong command line is refused" with scenarios {
  with_tool(() => {
    for modes in ["--json --suggest x", "--bash --json", "--suggest '' --bash"] {
      expect run_command("{modes} nilai.1")
        == misuse("--json, --suggest and --bash can't be combined")
    }

    for pages in ["", "-", "nilai.1 -"] {
      expect run_command("--bash {pages}")
        == misuse("--bash needs one or more files, and can't read standard input")
    }

    expect run_command("{each("", "--json", "--suggest x")} nilai.1 nilai.1")
      == misuse("too many arguments for [PAGE]: expected at most 1")
  })
}

fn script_for(pages: [(Str, Str)]) -> Text {
  bash.script(pages.map(((command, path)) => bash.Completion { command, path })).utf8_lossy()
}

test "--bash serves each command from its first usable page, by its whole path" with scenarios {
  with_tool(() => {
    write_file("x.8", "")
    write_file("x.1", ".SH OPTIONS\nFor example:\n.IP -z\nzap\n")
    write_file("x.6.gz", gzip.compress(nilai))
    expect run_command("--bash x.8 x.1 /here/nilai.1 x.6.gz x.1") == CommandResult {
      exit_code: 1,
      stdout: script_for([("x", "/here/x.1"), ("nilai", "/here/nilai.1")]),
      stderr: run_command("x.8").stderr + warning(3, "-z") + warning(3, "-z"),
    }
  })
}

test "--bash exits with the highest code that any page gives" with scenarios {
  with_tool(() => {
    write_file("nilai.8", "")
    pages = List.filled_by(3, _ => "{each("nilai.1", "nilai.8", "nilai.6")}")
    alone = pages.map(page => run_command(page))
    expect run_command("--bash {pages.join(" ")}") == CommandResult {
      exit_code: alone.map(result => result.exit_code).max() else panic("there are three"),
      stdout: script_for(if pages.has("nilai.1") { [("nilai", "/here/nilai.1")] } else { [] }),
      stderr: alone.map(result => result.stderr).join(""),
    }
  })
}
