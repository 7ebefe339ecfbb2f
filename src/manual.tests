// Makes up a program, writes its page in the common styles with decoys all around, and expects to
// read back exactly that program. The expected answer is noted as each line is written.
import ./glyphs { text_of }
import ./export
import ./report

// These differ only in case or in their hyphens, so that any looseness mixes them up.
table Name | short: Str | long: Str {
  lower    | "-v"       | "--verbose"
  upper    | "-V"       | "--Verbose"
  single   | "-w"       | "-verbose"
  triple   | "-W"       | "---verbose"
}

type Style = tagged | indented | inset | hanging | stacked
type Takes = nothing | required | optional | listed | nested

table Decoy     | before: Str                   | after: Str {
  prose         | ".PP\nSee also the option"    | "of other(1)."
  code          | ".PP\n.nf"                    | ".RS\ntext\n.RE\n.fi"
  example       | ".EX\n.TP"                    | "text\n.EE"
  tabular       | ".TS\n.TP"                    | "text\n.TE"
  lead_in       | ".PP\nFor example:\n.RS\n.TP" | "text\n.RE"
  level_lead_in | ".PP\nMisalnya:\n.TP"         | "text\n.PP\nmore"
  subsection    | ".SS Examples\n.TP"           | "text\n.SS More"
  examples      | ".SH CONTOH\n.TP"             | "text\n.SH MORE"
  references    | ".SH \"SEE ALSO\"\n.PP"       | ".RS\ntext\n.RE\n.SH MORE"
  ignored       | ".ig\n.TP"                    | "text\n.."
  typeset_only  | ".if t \\\{\\\n.TP"           | "text\n.\\}"
}

data Entry { name: Name, style: Style, takes: Takes, decoy: Decoy?, decoy_name: Name }

type Writer { page: Text = "", line: Int = 0 }

// Returns the number of the last line that it wrote.
fn Writer.write(edit self, lines: Str) -> Int {
  @page.add("{lines}\n")
  @line += lines.count("\n") + 1
  @line
}

fn bold(name: Str) -> Text { "\\fB{name.replace("-", `\-`)}\\fR" }

// Returns what should be read from the entry, in the form that `read_back` gives.
fn Writer.define(edit self, entry: Entry) -> Text {
  argument = match entry.takes {
    :nothing => ""
    :optional => `[=\fIMODE\fR]`
    :required | :listed | :nested => `=\fIMODE\fR`
  }

  short = bold(entry.name.short)
  long = "{bold(entry.name.long)}{argument}"
  line = @write(match entry.style {
    :tagged => ".TP\n{short}, {long}"
    :indented => ".IP \"{short}, {long}\" 4"
    :inset => ".PP\n{short}, {long}"
    :hanging => ".HP\n{short}, {long}"
    :stacked => ".TP\n{short}\n.TQ\n{long}"
  })

  if entry.style == :inset { _ = @write(".RS 4") }
  if entry.style == :hanging { _ = @write(".IP") }
  _ = @write("Does it. Like \\fB\\-\\-other\\fR.")
  var choices = ""
  if entry.takes == :listed {
    choices = "on@{@write("MODE is one of on")} off@{@write("or off.")}"
  } else if entry.takes == :nested {
    choices = "on@{@write(".RS\n.IP on")} off@{@write("yes\n.IP off")}"
    _ = @write("no\n.RE")
  }

  if entry.style == :inset { _ = @write(".RE") }
  evidence = match entry.takes {
    :nothing => ""
    :optional => " MODE?@{line}"
    :required | :listed | :nested => " MODE@{line}"
  }

  is_stacked = entry.style == :stacked
  short_line = if is_stacked { line - 2 } else { line }
  short_evidence = if is_stacked or entry.takes == :optional { "" } else { evidence }
  "{entry.name.short}@{short_line}{short_evidence}, {entry.name.long}@{line}{evidence} [{choices}] Does it."
}

fn read_back(inferred: Manual) -> List<Text> {
  inferred.options.map(option => {
    spellings = option.spellings.map(spelling => {
      name = "{spelling.name.text}@{spelling.name.line}"
      argument = spelling.argument else return name
      "{name} {text_of(argument.written)}{if argument.is_optional { "?" } else { "" }}@{argument.line}"
    })

    choices = option.choices.map(choice => "{choice.text}@{choice.line}")
    "{spellings.join(", ")} [{choices.join(" ")}] {option.description}"
  })
}

test "a page reads back as the program that it was written from" (
  entries: List<Entry>,
  shown: List<Name>,
) {
  var writer = Writer {}, expected = List<Text>()
  _ = writer.write(".TH X 1\n.SH SYNOPSIS\n.B x")
  for name in shown { _ = writer.write("{bold(name.long)} |") }
  _ = writer.write(".SH OPTIONS")
  for entry in entries {
    expected.push(writer.define(entry))
    decoy = entry.decoy else continue
    _ = writer.write("{decoy.before}\n{bold(entry.decoy_name.long)}\n{decoy.after}")
  }

  inferred = read(writer.page)
  expect read_back(inferred) == expected

  var disagreements = List<Text>()
  for name in shown {
    if not entries.any(entry => entry.name == name) {
      disagreements.push_unique("undefined {name.long}")
    }
  }

  for entry in entries {
    if not shown.has(entry.name) { disagreements.push("not shown {entry.name.short}") }
  }

  expect inferred.disagreements.map(all => all.map(disagreement => match disagreement {
    :undefined(name, _) => "undefined {name.text}"
    :not_shown(name) => "not shown {name.text}"
    :argument(_, _) | :choice(_, _) => "another"
  })) == disagreements
}

// Pieces of roff, which in any order reach far more of the reader than random bytes do.
const fragments: List<Text> = [
  "\n.SH OPTIONS\n",
  "\n.SH SYNOPSIS\n",
  "\n.SS ",
  "\n.TP\n",
  "\n.TP\n-a",
  "\n.TQ\n",
  "\n.IP ",
  "\n.HP\n",
  "\n.PP\n",
  "\n.RS\n",
  "\n.RE\n",
  "\n.BI ",
  "\n.OP ",
  "\n.nf\n",
  "\n.in +1\n",
  "\n.if ",
  "\n.ie n ",
  "\n.el ",
  "\n.de x\n",
  "\n..\n",
  "\n.x ",
  "\n.ds y ",
  "\n.tr ",
  "\n",
  " ",
  "-",
  "-a",
  "--b",
  "--no-b",
  "[no-]",
  "=",
  "[",
  "]",
  "\{",
  "}",
  "(",
  ")",
  "<",
  ">",
  "|",
  ", ",
  ": ",
  ". ",
  " - ",
  "\"",
  "'",
  "?",
  "•",
  "é",
  "X",
  "on",
  " or ",
  "one of ",
  "Takes an argument",
  "Example",
  `\`,
  `\fB`,
  `\fI`,
  `\c`,
  `\{`,
  `\}`,
  `\*y`,
  `\$1`,
  `\(`,
  `\s`,
  `\h'`,
  `\N'27'`,
  "\u{1b}",
  "\u{202e}",
]

test "any mix of roff is read safely, and its evidence is on the page" (picks: List<List<u16>>) {
  page = ".SH OPTIONS\n"
    + picks.flat_map(group => group.map(pick => fragments[Int(pick) % fragments.size])).join("")
  inferred = read(page) catch :runaway { return }
  printed = report.text(inferred) + export.text(inferred)
  expect not printed.char_list().any(char => char != '\n' and char.is_unsafe_to_print())
  lines = page.lines()
  for spelling in inferred.options.flat_map(option => option.spellings) {
    expect spelling.name.text.starts_with("-") and not lines[spelling.name.line - 1].is_blank()
    if spelling.argument is some(argument) { expect not lines[argument.line - 1].is_blank() }
  }
}
