// These tests run the real main on a simulated machine.
import gzip
import tasks
import server/scenarios { CommandResult, run_command, start_command, write_file }

const nilai: [u8] = embed "../examples/nilai.1"
const nilai_report: [u8] = embed "../examples/nilai.txt"

fn with_tool(scene: fn()) {
  scenarios.run(main, autostart: false, () => {
    write_file("nilai.1", nilai)
    scene()
  })
}

fn refusal(message: Str) -> CommandResult {
  CommandResult { exit_code: 1, stderr: "manopts: -: {message}\n" }
}

test "a page is read from a file, a gzipped file or standard input" with scenarios {
  with_tool(() => {
    expected = CommandResult { stdout: nilai_report.utf8_lossy() }
    write_file("nilai.1.gz", gzip.compress(nilai))
    expect run_command("nilai.1") == expected
    expect run_command("nilai.1.gz") == expected
    expect run_command("", input: nilai.utf8_lossy()) == expected
    expect run_command("-", input: nilai.utf8_lossy().replace("\n", "\r\n")) == expected
  })
}

test "--json writes JSON" with scenarios {
  with_tool(() => {
    expect run_command("--json nilai.1")
      == CommandResult { stdout: export.text(manual.read(nilai)) }
  })
}

test "what can't be read is refused, and never given an empty table" with scenarios {
  with_tool(() => {
    expect run_command("x")
      == CommandResult { exit_code: 2, stderr: "manopts: x: no such file or folder\n" }
    expect run_command("", input: "")
      == refusal("it has no .SH heading, so it isn't the source of a manual page")
    expect run_command("", input: ".Dd May 1\n.Sh NAME\n")
      == refusal("it's written with the mdoc macros, and only the man macros can be read")
    expect run_command("", input: ".so man1/test.1\n")
      == refusal("it only points to man1/test.1, so read that page")
    expect run_command("", input: ".ds a \\\\*a\n.SH \\*a\n")
      == refusal("its strings or macros expand without end")
    write_file("cut.gz", gzip.compress(nilai)[..40])
    expect run_command("cut.gz") == CommandResult {
      exit_code: 1,
      stderr: "manopts: cut.gz: it's compressed, but is damaged or unpacks to over 16 MiB\n",
    }
  })
}

test "an included file is named, and not read" with scenarios {
  with_tool(() => {
    result = run_command("", input: ".SH OPTIONS\n.so nilai.1\n")
    expect result.stdout.starts_with("The page defines no options.\n")
    expect result.stderr == "manopts: -: line 2 includes nilai.1, which wasn't read\n"
  })
}

test "a page in Latin-1 is read" {
  page = concat([".SH OPTIONS\n.IP -a\ncaf", [0xe9]])
  expect manual.read(page).options[0].description == "café"
}

test "a damaged page neither hangs the program nor prints a control code" (
  changes: List<(u16, u8)>,
  size: u16?,
) {
  var page = copy nilai
  for (position, byte) in changes { page[Int(position) % page.size] = byte }
  if size is some(kept) { page.truncate(kept) }
  printed = tasks.isolated(
    limits: tasks.Limits { cpu: :total(1s), memory: 1 << 28 },
    () => report.text(manual.read(page)) catch e { e.message() },
  )
  expect not printed.char_list().any(char => char != '\n' and char.is_unsafe_to_print())
}

test "a reader that goes away ends the tool with 141" with scenarios {
  with_tool(() => {
    process = start_command("nilai.1")
    process.close_output()
    expect process.wait_for_exit(1m) == 141
  })
}

fn warning(line: Int, name: Str) -> Text {
  "manopts: x.1: line {line}: {name} was left out, "
    + "since it follows what looks like an example or a reference\n"
}

fn expect_report(page: Str, printed: Str, stderr: Str = "") {
  with_tool(() => {
    write_file("x.1", "{page}\n")
    expect run_command("x.1") == CommandResult { stdout: "{printed}\n", stderr }
    expect run_command("--json x.1")
      == CommandResult { stdout: export.text(manual.read(page)), stderr }
  })
}

test "a short spelling takes the argument of the long one that it's stacked with" with scenarios {
  page = `
    .TH X 1
    .SH OPTIONS
    .TP
    .B \-\-recipient \fIname\fR
    .TQ
    .B \-r
    Encrypt for name.
    .PP
    \fB\-U\fR
    .br
    \fB\-\-pengguna=\fR\fINAMA\fR
    .RS 4
    Masuk sebagai NAMA.
    .RE
    `
  printed = `
    LINE  OPTION             ARGUMENT           DESCRIPTION
       4  --recipient name,  required, line 4   Encrypt for name.
       6    -r name          required, line 4
       9  -U NAMA,           required, line 11  Masuk sebagai NAMA.
      11    --pengguna=NAMA  required, line 11

    The page has no usage summary to compare with.
    `
  expect_report(page, printed)
}

test "but not in a larger stack, or if that's optional or written out" with scenarios {
  page = `
    .TH X 1
    .SH OPTIONS
    .TP
    .B \-A
    .TQ
    .B \-B
    .TQ
    .BI \-\-format= compatibility
    Choose the format.
    .TP
    .B \-x
    .TQ
    .B \-\-hex=non\-ascii
    Show some in hex.
    .TP
    .B \-\-hex=all
    Show all in hex.
    .TP
    .B \-F
    .TQ
    \fB\-\-color\fR[=\fIWHEN\fR]
    Use color.
    `
  printed = `
    LINE  OPTION                    ARGUMENT           DESCRIPTION
       4  -A,                                          Choose the format.
       6    -B,
       8    --format=compatibility  required, line 8
      11  -x,                                          Show some in hex.
      13    --hex=non-ascii         required, line 13  choices: non-ascii (line 13)
      16  --hex=all                 required, line 16  Show all in hex.
                                                       choices: all (line 16)
      19  -F,                                          Use color.
      21    --color[=WHEN]          optional, line 21

    The page has no usage summary to compare with.
    `
  expect_report(page, printed)
}

test "an example's list goes on where its style changes" with scenarios {
  page = `
    .TH X 1
    .SH OPTIONS
    .TP
    .B \-a
    Show all.
    .PP
    For example:
    .TP
    .B \-y
    One example.
    .PP
    .B \-w
    .RS
    Another example.
    .RE
    .PP
    There is one more option.
    .TP
    .B \-c
    Count.
    `
  printed = `
    LINE  OPTION  ARGUMENT  DESCRIPTION
       4  -a                Show all.
      19  -c                Count.

    The page has no usage summary to compare with.
    `
  expect_report(page, printed, warning(9, "-y"))
}

test "a list that a lead-in keeps out of the table is warned of" with scenarios {
  page = `
    .TH X 1
    .SH PILIHAN
    .TP
    .B \-q
    Diam.
    .PP
    Opsi berikut menerima ukuran, misalnya 5K:
    .TP
    .BI \-\-batas= UKURAN
    Batasi ukurannya.
    `
  printed = `
    LINE  OPTION  ARGUMENT  DESCRIPTION
       4  -q                Diam.

    The page has no usage summary to compare with.
    `
  expect_report(page, printed, warning(9, "--batas"))
}

test "a label that's wholly in square brackets defines its option" with scenarios {
  page = `
    .TH X 1
    .SH SYNOPSIS
    .B x
    [\fB\-d\fP \fIexdir\fP] [\fB\-v\fP]
    .SH ARGUMENTS
    .IP [\fB\-d\fP\ \fIexdir\fP]
    Extract there.
    .TP
    .B "[\-v]"
    Say more.
    .IP [\fI\-password\fP]
    The password.
    .TP
    .B [\-]arp
    Use ARP or not.
    `
  printed = `
    LINE  OPTION    ARGUMENT          DESCRIPTION
       6  -d exdir  required, line 6  Extract there.
       9  -v                          Say more.

    No disagreements with the usage summary.
    `
  expect_report(page, printed)
}

test "a long name in brackets after a short one is another spelling" with scenarios {
  page = `
    .TH X 1
    .SH OPTIONS
    .TP
    \fB\-f\fR [ \fB\-\-file\fR ] arg
    The data file.
    .TP
    \fB\-h\fR [ \fB\-\-help\fR ]
    Show help.
    .TP
    \fB\-j\fR \fIfile\fR [\fB\-o\fR \fIoffset\fR]
    Show its devices.
    `
  printed = `
    LINE  OPTION              ARGUMENT           DESCRIPTION
       4  -f arg, --file arg  required, line 4   The data file.
       7  -h, --help                             Show help.
      10  -j file             required, line 10  Show its devices.

    The page has no usage summary to compare with.
    `
  expect_report(page, printed)
}

test "a default after the choices is no part of the argument" with scenarios {
  page = `
    .TH X 1
    .SH OPTIONS
    .TP
    \fB\-\-cache\-sim=no|yes [yes] \fR
    Simulate the cache.
    .TP
    \fB\-\-leak=<no|yes> [no] \fR
    Find leaks.
    `
  printed = `
    LINE  OPTION              ARGUMENT          DESCRIPTION
       4  --cache-sim=no|yes  required, line 4  Simulate the cache.
                                                choices: no, yes (line 4)
       7  --leak=<no|yes>     required, line 7  Find leaks.
                                                choices: no, yes (line 7)

    The page has no usage summary to compare with.
    `
  expect_report(page, printed)
}

test "a SYNTAX section right after NAME is the summary" with scenarios {
  page = `
    .TH X 1
    .SH NAME
    x \- a calculator
    .SH SYNTAX
    \fBx\fR [\fB\-l\fR] [\fB\-z\fR]
    .SH OPTIONS
    .TP
    .B \-l
    Load the library.
    `
  printed = `
    LINE  OPTION  ARGUMENT  DESCRIPTION
       8  -l                Load the library.

    1 disagreement with the usage summary:
      line 5: -z is in the summary, but isn't defined
    `
  expect_report(page, printed)
}

test "a --no- option that a description names gets a row" with scenarios {
  page = `
    .TH X 1
    .SH OPTIONS
    .IP "\-a, \-\-append"
    Append to the target file.

    Giving it twice has no extra effect.
    Disable it again with \-\-no\-append.
    The last of \-\-append and \-\-no\-append wins.
    .IP "\-s, \-\-silent"
    Print nothing.
    `
  printed = `
    LINE  OPTION        ARGUMENT  DESCRIPTION
       3  -a, --append            Append to the target file.
       7  --no-append             Disable it again with --no-append.
       9  -s, --silent            Print nothing.

    The page has no usage summary to compare with.
    `
  expect_report(page, printed)
}

test "it has no argument or choices, and the line of its name" with scenarios {
  page = `
    .TH X 1
    .SH PILIHAN
    .TP
    \fB\-\-warna\fR={selalu|otomatis}
    Warnai nilai rendah.
    Gunakan
    "\fB\-\-no\-warna\fR"
    untuk mematikannya.
    .TP
    \fB\-q\fR
    Diam.
    `
  printed = `
    LINE  OPTION                     ARGUMENT          DESCRIPTION
       4  --warna={selalu|otomatis}  required, line 4  Warnai nilai rendah.
                                                       choices: selalu, otomatis (line 4)
       7  --no-warna                                   Gunakan "--no-warna" untuk mematikannya.
      10  -q                                           Diam.

    The page has no usage summary to compare with.
    `
  expect_report(page, printed)
}

test "but not if it's another name, or the table has it already" with scenarios {
  page = `
    .TH X 1
    .SH OPTIONS
    .TP
    .B \-\-cache
    Keep a cache.
    It makes \fB\-\-no\-cache\-dir\fR and \fB\-\-no\-Cache\fR errors.
    .TP
    .B \-\-pager
    Use a pager.
    Turn it off with \fB\-\-no\-pager\fR.
    .TP
    .B \-v
    Say more.
    .TP
    .B \-\-no\-pager
    Use no pager.
    `
  printed = `
    LINE  OPTION      ARGUMENT  DESCRIPTION
       4  --cache               Keep a cache.
       8  --pager               Use a pager.
      12  -v                    Say more.
      15  --no-pager            Use no pager.

    The page has no usage summary to compare with.
    `
  expect_report(page, printed)
}

test "several are in page order, and are suggested like any other" with scenarios {
  page = `
    .TH X 1
    .SH OPTIONS
    .TP
    \fB\-\-color\fR, \fB\-\-colour\fR
    Use color.
    Disable it with \fI\-\-no\-colour\fR.
    So does \-\-no\-color.
    .TP
    .B \-\-now
    Start at once.
    `
  printed = `
    LINE  OPTION             ARGUMENT  DESCRIPTION
       4  --color, --colour            Use color.
       6  --no-colour                  Disable it with --no-colour.
       7  --no-color                   So does --no-color.
       9  --now                        Start at once.

    The page has no usage summary to compare with.
    `
  expect_report(page, printed)
  with_tool(() => {
    expect run_command("--suggest 'x --no'", input: page)
      == CommandResult { stdout: "--no-color\n--no-colour\n--now\n" }
  })
}

test "an added option is defined for the summary, but is never missing from it" with scenarios {
  page = `
    .TH X 1
    .SH SYNOPSIS
    \fBx\fR [\fB\-\-full\fR] [\fB\-\-no\-full\fR] [\fB\-\-strict\fR] [\fB\-\-no\-tags\fR]
    .SH OPTIONS
    .TP
    .B \-\-full
    Check everything.
    You can turn it off with \fB\-\-no\-full\fR.
    .TP
    .B \-\-strict
    Be strict.
    Use \fB\-\-no\-strict\fR to disable it.
    `
  printed = `
    LINE  OPTION       ARGUMENT  DESCRIPTION
       6  --full                 Check everything.
       8  --no-full              You can turn it off with --no-full.
      10  --strict               Be strict.
      12  --no-strict            Use --no-strict to disable it.

    1 disagreement with the usage summary:
      line 3: --no-tags is in the summary, but isn't defined
    `
  expect_report(page, printed)
}

test "the line below a comment or a lone backslash is read as usual" with scenarios {
  page = `
    .TH X 1
    \# our name
    .ds We top
    .SH OPTIONS
    .TP
    .B \-a
    Start \*(We at once.
    \# the next one
    .TP
    .B \-b
    Use batch mode.
    \
    .TP
    .B \-c
    Count.
    \# only examples below
    .SH EXAMPLES
    .TP
    .B \-z
    An example.
    `
  printed = `
    LINE  OPTION  ARGUMENT  DESCRIPTION
       6  -a                Start top at once.
      10  -b                Use batch mode.
      14  -c                Count.

    The page has no usage summary to compare with.
    `
  expect_report(page, printed)
}

test "a lead-in may start with an option's name" with scenarios {
  page = `
    .TH X 1
    .SH OPTIONS
    .TP
    .B \-a
    Show all.
    .PP
    \fB\-a\fR may be used with others. For example:
    .TP
    .B \-z
    One example.
    .PP
    There is one more option.
    .TP
    .B \-c
    Count.
    .PP
    \fB\-c\fR bisa digabung. Misalnya:
    .RS
    .TP
    .B \-y
    Contoh lain.
    .RE
    `
  printed = `
    LINE  OPTION  ARGUMENT  DESCRIPTION
       4  -a                Show all.
      14  -c                Count.

    The page has no usage summary to compare with.
    `
  expect_report(page, printed, warning(9, "-z") + warning(20, "-y"))
}

test "so may one in a description" with scenarios {
  page = `
    .TH X 1
    .SH OPTIONS
    .TP
    .B \-\-color
    \fB\-\-color\fR can be combined. For example:
    .IP
    x \-\-no\-color
    .TP
    .B \-\-pager
    \fB\-\-pager\fR is the default. Use \-\-no\-pager to turn it off.
    `
  printed = `
    LINE  OPTION      ARGUMENT  DESCRIPTION
       4  --color               --color can be combined.
       9  --pager               --pager is the default.
      10  --no-pager            Use --no-pager to turn it off.

    The page has no usage summary to compare with.
    `
  expect_report(page, printed)
}

test "a plain word such as nama is a value, unless it's the option's only argument" with scenarios {
  page = `
    .TH X 1
    .SH PILIHAN
    .TP
    \fB\-n\fR, \fB\-\-urut=nama\fR
    Urut menurut nama.
    .TP
    \fB\-t\fR, \fB\-\-urut=tanggal\fR
    Urut menurut tanggal.
    .TP
    \fB\-\-kolom=nama|nilai|absen\fR
    Pilih kolom.
    .TP
    \fB\-g\fR, \fB\-\-guru=nama\fR
    Pilih guru.
    .TP
    \fB\-\-kelas\fR=\fInama\fR|\fBsemua\fR
    Pilih kelas.
    `
  printed = `
    LINE  OPTION                    ARGUMENT           DESCRIPTION
       4  -n, --urut=nama           required, line 4   Urut menurut nama.
                                                       choices: nama (line 4)
       7  -t, --urut=tanggal        required, line 7   Urut menurut tanggal.
                                                       choices: tanggal (line 7)
      10  --kolom=nama|nilai|absen  required, line 10  Pilih kolom.
                                                       choices: nama, nilai, absen (line 10)
      13  -g nama, --guru=nama      required, line 13  Pilih guru.
      16  --kelas=nama|semua        required, line 16  Pilih kelas.
                                                       choices: semua (line 16)

    The page has no usage summary to compare with.
    `
  expect_report(page, printed)
  with_tool(() => {
    expect run_command("--suggest 'x -n --urut='", input: page)
      == CommandResult { stdout: "--urut=nama\n--urut=tanggal\n" }
  })
}

test "a value may start with a hyphen" with scenarios {
  page = `
    .TH X 1
    .SH OPTIONS
    .TP
    .B \-mattr=a1,+a2,\-a3,...
    Set attributes.
    .TP
    \fB\-\-level\fR=1|0|\-1
    Set the level.
    .TP
    \fB\-P\fR \fI\-option\fR
    Pass it on.
    .TP
    \fB\-\-out\fR=\fIFILE\fR,\fB\-o\fR \fIFILE\fR
    Write there.
    `
  printed = `
    LINE  OPTION                 ARGUMENT           DESCRIPTION
       4  -mattr=a1,+a2,-a3,...  required, line 4   Set attributes.
       7  --level=1|0|-1         required, line 7   Set the level.
                                                    choices: 1, 0, -1 (line 7)
      10  -P -option             required, line 10  Pass it on.
      13  --out=FILE, -o FILE    required, line 13  Write there.

    The page has no usage summary to compare with.
    `
  expect_report(page, printed)
}

test "a label reads as if its default weren't written" with scenarios {
  page = `
    .TH X 1
    .SH SYNOPSIS
    \fBx\fR [\fB\-\-sort\-by\fR=[\fIFIELD\fR,...]] [\fB\-\-duration\fR=\fITIME\fR] [\fB\-\-zone\fR=\fIZONE\fR]
    .SH FLAGS
    .TP
    \fB\-\-sort\-by\fR=[\fIFIELD\fR,...]; default="~timestamp"
    Sort by these.
    .TP
    \fB\-\-duration\fR=\fITIME\fR, \fB\-d\fR \fITIME\fR; default=3600
    Wait this long.
    .TP
    \fB\-\-zone\fR=\fIZONE\fR; default="\-"
    Use this zone.
    `
  printed = `
    LINE  OPTION                    ARGUMENT           DESCRIPTION
       6  --sort-by[=FIELD,...]     optional, line 6   Sort by these.
       9  --duration=TIME, -d TIME  required, line 9   Wait this long.
      12  --zone=ZONE               required, line 12  Use this zone.

    No disagreements with the usage summary.
    `
  expect_report(page, printed)
}

test "--suggest lists what the last word could become" with scenarios {
  with_tool(() => {
    expect run_command("--suggest 'nilai --' nilai.1")
      == CommandResult { stdout: "--diam\n--kelas=\n--urut=\n--warna\n--warna=\n" }
    expect run_command("--suggest 'nilai -qu '", input: nilai)
      == CommandResult { stdout: "absen\nnama\nnilai\n" }
    expect run_command("--suggest 'nilai --warna ' nilai.1") == CommandResult {}
    expect run_command("--suggest '' nilai.1") == CommandResult {}
    expect run_command("--suggest --json nilai.1") == CommandResult {}
  })
}

test "--suggest gives the same warnings and refusals as the table" with scenarios {
  with_tool(() => {
    write_file("x.1", ".SH OPTIONS\n.IP -a\nx\n.PP\nFor example:\n.IP -z\nzap\n")
    expect run_command("--suggest 'x -' x.1")
      == CommandResult { stdout: "-a\n", stderr: warning(6, "-z") }
    expect run_command("--suggest 'x -' x") == run_command("x")
    expect run_command("--suggest 'x -'", input: "") == run_command("", input: "")
  })
}

fn misuse(message: Str) -> CommandResult {
  CommandResult { exit_code: 2, stderr: "manopts: {message} (see --help)\n" }
}

test "a wrong command line is refused" with scenarios {
  with_tool(() => {
    for modes in ["--json --suggest x", "--bash --json", "--suggest '' --bash"] {
      expect run_command("{modes} nilai.1")
        == misuse("--json, --suggest and --bash can't be combined")
    }

    for pages in ["", "-", "nilai.1 -"] {
      expect run_command("--bash {pages}")
        == misuse("--bash needs one or more files, and can't read standard input")
    }

    expect run_command("{each("", "--json", "--suggest x")} nilai.1 nilai.1")
      == misuse("too many arguments for [PAGE]: expected at most 1")
  })
}

fn script_for(pages: [(Str, Str)]) -> Text {
  bash.script(pages.map(((command, path)) => bash.Completion { command, path })).utf8_lossy()
}

test "--bash serves each command from its first usable page, by its whole path" with scenarios {
  with_tool(() => {
    write_file("x.8", "")
    write_file("x.1", ".SH OPTIONS\nFor example:\n.IP -z\nzap\n")
    write_file("x.6.gz", gzip.compress(nilai))
    expect run_command("--bash x.8 x.1 /here/nilai.1 x.6.gz x.1") == CommandResult {
      exit_code: 1,
      stdout: script_for([("x", "/here/x.1"), ("nilai", "/here/nilai.1")]),
      stderr: run_command("x.8").stderr + warning(3, "-z") + warning(3, "-z"),
    }
  })
}

test "--bash exits with the highest code that any page gives" with scenarios {
  with_tool(() => {
    write_file("nilai.8", "")
    pages = List.filled_by(3, _ => "{each("nilai.1", "nilai.8", "nilai.6")}")
    alone = pages.map(page => run_command(page))
    expect run_command("--bash {pages.join(" ")}") == CommandResult {
      exit_code: alone.map(result => result.exit_code).max() else panic("there are three"),
      stdout: script_for(if pages.has("nilai.1") { [("nilai", "/here/nilai.1")] } else { [] }),
      stderr: alone.map(result => result.stderr).join(""),
    }
  })
}
