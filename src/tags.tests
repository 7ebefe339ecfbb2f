import ./helpers { read_label, typeset }

test "spellings keep their case and their hyphens" {
  expect read_label(`\fB\-a\fR, \fB\-A\fR, \-all, \-\-All, \-\-\-all`)
    == "-a; -A; -all; --All; ---all"
  expect read_label(`"-XX:+UseTLAB"`) == "-XX:+UseTLAB"
  expect read_label(`-?, --c++, --tls1.2, --a_b, -0`) == "-?; --c++; --tls1.2; --a_b; -0"
}

test "spellings may be separated in many ways" {
  separator = each(", ", ",", " ", "|", " | ", "/", " / ", " or ", ", or ", " atau ")
  expect read_label("-a{separator}--all") == "-a; --all"
  expect read_label("-o \\fIout\\fP{separator}--out=\\fIout\\fP") == "-o out; --out=out"
}

test "a bracketed no gives two spellings" {
  expect read_label(`--[no-]sign=KEY`) == "--sign=KEY; --no-sign"
  expect read_label(`--[no-]verify, -f[no]pic`) == "--verify; --no-verify; -fpic; -fnopic"
}

test "a label that only looks like an option defines none" {
  expect read_label(each("", "-", "--", "- a", "ls -l", `-\fINUM\fP`, `\(enall`)) == "none"
  expect read_label(`-\fINUM\fP, --lines=NUM`) == "--lines=NUM"
}

// The ways of typing an option that a label may list. `usage` is empty if it isn't a spelling.
table Way  | source: Str                       | usage: Str {
  bare     | `\fB-a\fR`                        | "-a"
  spaced   | `\fB-b\fR \fIN\fR`                | "-b N"
  joined   | `-c\fIn\fR`                       | "-cn"
  equals   | `\fB--dd=\fIN\fR`                 | "--dd=N"
  unnamed  | `\fB--ee=\fR`                     | "--ee=…"
  maybe    | `--ff[=\fIN\fR]`                  | "--ff[=N]"
  signed   | `-perm -\fImode\fR`               | "-perm -mode"
  number   | `-\fINUM\fR`                      | ""
  signal   | `\fB-\fISIGNAL\fR`                | ""
  words    | `-\fIsignal name\fR`              | ""
  pair     | `-\fIn\fR,\fIm\fR`                | ""
  suffix   | `-\fIn\fR[\fBk\fR, \fBm\fR]`      | ""
  setting  | `--\fIkey\fR=\fIvalue\fR`         | ""
  angled   | "-<n>"                            | ""
  boost    | `\fB-g\fR [ \fB--gg\fR ] \fIN\fR` | "-g N"
  again    | "--hh [-h|--hh]..."               | "--hh"
  round    | `-i \fIN\fR (--ii|--iii)`         | "-i N"
  suffixed | "--jj[-too] <n>"                  | "--jj <n>"
  signs    | "-k [-1|0|1]"                     | "-k [-1|0|1]"
  feature  | `--ll=\fIcpu\fR[-ext]`            | "--ll=cpu[-ext]"
}

const gaps: List<Text> = [
  ", ",
  ",",
  "|",
  " | ",
  "/",
  " / ",
  "; ",
  " or ",
  ", or ",
  " and ",
  " to ",
  " atau ",
  " dan ",
  ";",
  " OR ",
  " and/or ",
  " & ",
  " through ",
  " sampai ",
  `\fI, \fR`,
  `\fI or \fR`,
]

test "a label gives just its spellings, each with its own argument and line" (
  first: Way,
  others: List<(u8, Way)>,
) {
  // Each way is on a source line of its own.
  ways = [first] + others.map(((_, way)) => way)
  source =
    first.source + others.map(((pick, way)) => "{gaps[pick % gaps.size]}\\\n{way.source}").join("")
  var expected = List<(Text, Int)>()
  for at, way in ways {
    if at == 0 and way == :boost {
      expected = [("-g", 1), ("--gg N", 1)]
    } else if not way.usage.is_empty() {
      expected.push((way.usage, at + 1))
    }
  }

  tag = parse(typeset(source))
  expect (tag is none) == expected.is_empty()
  if tag is some(found) {
    expect found.spellings.map(each => (each.usage(), each.argument?.line else each.name.line))
      == expected
    expect found.remark.is_empty()
  }
}

test "a lone hyphen isn't a form, and nor is one in italics" {
  expect read_label(`-f FILE|-\fI \fR, \fI-N\fR`) == "-f FILE|-; -N"
  expect read_label("-, --stdin") == "--stdin"
  expect read_label(`-, -\fIN\fR, --stdin`) == "--stdin"
  expect read_label("-(, --start-group") == "--start-group"
}

test "a long name in brackets after a first, short spelling reads as it would after a comma" {
  short = each("-f", `\fB-f\fR`, "-?")
  long = each("--file", `\fB--file\fR`, `\fI--file\fR`, "--[no-]file")
  (open, close) = each((" [ ", " ]"), (" [", "]"), ("  [\\\n", " ]"))
  rest = each("", " arg", "=X", " [=arg(=1)] (=1)", ", -g Y", " arg: Text", " is like -b", " [--x]")
  comma = open.replace("[", "").replace_first(" ", ", ")
  expect parse(typeset("{short}{open}{long}{close}{rest}"))
    == parse(typeset("{short}{comma}{long}{rest}"))
}
