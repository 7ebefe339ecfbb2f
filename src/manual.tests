// Makes up a program, writes its page in the common styles with decoys all around, and expects to
// read back exactly that program from what's printed. The answer is noted as each line is written.
import json { Json }
import ./export
import ./glyphs
import ./report

// These differ only in case or in their hyphens, so that any looseness mixes them up.
table Name | short: Str | long: Str    | other_short: Str | other_long: Str {
  lower    | "-v"       | "--verbose"  | "-x"             | "--loud"
  upper    | "-V"       | "--Verbose"  | "-X"             | "--Loud"
  single   | "-w"       | "-verbose"   | "-y"             | "-loud"
  triple   | "-W"       | "---verbose" | "-Y"             | "---loud"
}

// One of an option's spellings, and the name that the page gives its argument.
table Slot    | is_long: Bool | argument: Str {
  short       | false         | "M"
  long        | true          | "MODE"
  other_short | false         | "K"
  other_long  | true          | "KIND"
}

fn Name.spelled(self, slot: Slot) -> Text {
  match slot {
    :short => @short
    :long => @long
    :other_short => @other_short
    :other_long => @other_long
  }
}

type Shape = pair | reversed | lone_short | lone_long | two_shorts | two_longs | two_pairs

fn Shape.slots(self) -> List<Slot> {
  match self {
    :pair => [:short, :long]
    :reversed => [:long, :short]
    :lone_short => [:other_short]
    :lone_long => [:long]
    :two_shorts => [:short, :other_short, :long]
    :two_longs => [:long, :other_long, :short]
    :two_pairs => [:short, :long, :other_short, :other_long]
  }
}

type Style = tagged | indented | inset | hanging | stacked
type Takes = nothing | required | optional | listed | nested

table Decoy     | before: Str                   | after: Str {
  prose         | ".PP\nSee also the option"    | "of other(1)."
  code          | ".PP\n.nf"                    | ".RS\ntext\n.RE\n.fi"
  example       | ".EX\n.TP"                    | "text\n.EE"
  tabular       | ".TS\n.TP"                    | "text\n.TE"
  lead_in       | ".PP\nFor example:\n.RS\n.TP" | "text\n.RE"
  level_lead_in | ".PP\nMisalnya:\n.TP"         | "text\n.PP\nmore"
  subsection    | ".SS Examples\n.TP"           | "text\n.SS More"
  examples      | ".SH CONTOH\n.TP"             | "text\n.SH MORE"
  references    | ".SH \"SEE ALSO\"\n.PP"       | ".RS\ntext\n.RE\n.SH MORE"
  ignored       | ".ig\n.TP"                    | "text\n.."
  typeset_only  | ".if t \\\{\\\n.TP"           | "text\n.\\}"
}

data Entry {
  name: Name,
  shape: Shape,
  shorts_show_argument: Bool,
  style: Style,
  takes: Takes,
  negated: List<(Name, Slot)>,
  decoy: Decoy?,
  decoy_name: Name,
}

// How the summary shows a spelling, which replaces the #.
table Form | source: Str {
  unclear  | "# |"
  bare     | "[#]"
  required | `[# \fIARG\fR]`
  optional | `[#[=\fIARG\fR]]`
  choices  | "[# \{on|never}]"
}

data Use { name: Name, slot: Slot, form: Form }

// The JSON, as README.md describes it.
data Printed { options: List<Row>, disagreements: List<Finding> }
data Row { spellings: List<Spelled>, choices: List<Choice>, description: Text }
data Spelled { name: Text, line: Int, argument: Taken? }
data Taken { name: Text, line: Int, optional: Bool, joint: Text }
data Choice { value: Text, line: Int }
data Finding { kind: Text, option: Text, message: Text }

Printed is Json

type Writer { page: Text = "", line: Int = 0 }

// Returns the number of the last line that it wrote.
fn Writer.write(edit self, lines: Str) -> Int {
  @page.add("{lines}\n")
  @line += lines.count("\n") + 1
  @line
}

fn bold(name: Str) -> Text { "\\fB{name.replace("-", `\-`)}\\fR" }

// Returns the spelling as a label shows it, if the label is on this line.
fn Entry.shown(self, slot: Slot, line: Int) -> Spelled {
  name = @name.spelled(slot)
  shows_argument = slot.is_long or @shorts_show_argument or @shape == :lone_short
  if @takes == :nothing or not shows_argument { return Spelled { name, line, argument: none } }
  joint = if slot.is_long { "equals" } else { "separate" }
  argument = Taken { name: slot.argument, line, optional: @takes == :optional, joint }
  Spelled { name, line, argument }
}

// Returns what follows the name, with its argument's name between the two marks.
fn Spelled.suffix(self, start: Str = "", end: Str = "") -> Text {
  taken = @argument else return ""
  name = "{start}{taken.name}{end}"
  if taken.joint == "equals" {
    if taken.optional { "[={name}]" } else { "={name}" }
  } else {
    if taken.optional { " [{name}]" } else { " {name}" }
  }
}

// Returns what should be read from the entry, which is its own row and then any added ones.
// `above` is the rows so far.
fn Writer.define(edit self, entry: Entry, above: [Row]) -> List<Row> {
  slots = entry.shape.slots()
  var spellings = List<Spelled>()
  for at, slot in slots {
    below = if entry.style == :indented {
      1
    } else if entry.style == :stacked {
      2 * at + 2
    } else {
      2
    }

    spellings.push(entry.shown(slot, @line + below))
  }

  sources = spellings.map(each => bold(each.name) + each.suffix(`\fI`, `\fR`))
  label = sources.join(", ")
  _ = @write(match entry.style {
    :tagged => ".TP\n{label}"
    :indented => ".IP \"{label}\" 4"
    :inset => ".PP\n{label}\n.RS 4"
    :hanging => ".HP\n{label}\n.IP"
    :stacked => ".TP\n{sources.join("\n.TQ\n")}"
  })

  _ = @write("Does it. Like \\fB\\-\\-other\\fR.")
  var choices = List<Choice>()
  if entry.takes == :listed {
    choices.push(Choice { value: "on", line: @write("MODE is one of on") })
    choices.push(Choice { value: "off", line: @write("or off.") })
  } else if entry.takes == :nested {
    choices.push(Choice { value: "on", line: @write(".RS\n.IP on") })
    choices.push(Choice { value: "off", line: @write("yes\n.IP off") })
    _ = @write("no\n.RE")
  }

  var added = List<Row>()
  for (other, slot) in entry.negated {
    stem = other.spelled(slot).trim_prefix("-").trim_prefix("-")
    name = "--no-{stem}"
    line = @write(
      "{if entry.style == :inset { ".PP" } else { ".IP" }}\nIt can be undone. Use\n{bold(name)} to."
    )
    is_listed = (above + added).any(row => row.spellings[0].name == name)
    if spellings.any(each => each.name == "--{stem}") and not is_listed {
      added.push(Row {
        spellings: [Spelled { name, line, argument: none }],
        choices: [],
        description: "Use {name} to.",
      })
    }
  }

  if entry.style == :inset { _ = @write(".RE") }
  is_pair = slots.size == 2 and entry.name is :lower | :upper
  if (entry.style != :stacked or is_pair) and entry.takes is not :nothing | :optional {
    for at in 0..slots.size {
      if spellings[at].argument is not none { continue }
      lender = slots[at..].first_where(each => each.is_long)
        else slots.last_where(each => each.is_long)
        else panic("there's a long one")
      line = spellings[slots.find(lender) else panic("it's one of them")].line
      spellings[at].argument = Taken {
        name: lender.argument,
        line,
        optional: false,
        joint: "separate",
      }
    }
  }

  [Row { spellings, choices, description: "Does it." }] + added
}

const first_use_line = 4

// Returns the kind, the option and the first line that's named, for each disagreement.
fn expected_disagreements(summary: [Use], rows: [Row]) -> List<(Text, Text, Int)> {
  var undefined = List<(Text, Text, Int)>(), differing = List<(Text, Text, Int)>()
  for at, use in summary {
    name = use.name.spelled(use.slot)
    line = first_use_line + at
    defined = rows.flat_map(row => row.spellings).filter(spelling => spelling.name == name)
    if defined.is_empty() {
      if not undefined.any(each => each.1 == name) { undefined.push(("undefined", name, line)) }
      continue
    }

    if use.form == :unclear or summary[..at].has(use) { continue }
    takes_none = defined.all(spelling => spelling.argument is none)
    needs_one = defined.all(spelling => spelling.argument?.optional == false)
    has_choices =
      rows.any(row => not row.choices.is_empty() and row.spellings.any(each => each.name == name))
    if (takes_none and use.form != :bare) or (needs_one and use.form is :bare | :optional) {
      differing.push(("argument", name, line))
    } else if use.form == :choices and has_choices {
      differing.push(("choice", name, line))
    }
  }

  shown = summary.map(use => use.name.spelled(use.slot))
  for row in rows {
    first = row.spellings[0]
    if first.name.starts_with("--no-") { continue }
    if not row.spellings.any(spelling => shown.has(spelling.name)) {
      differing.push(("not_shown", first.name, first.line))
    }
  }

  undefined + differing
}

// Reads the table by the columns of its header, and expects it to show just these rows.
fn expect_table(table: Str, rows: [Row]) {
  [header, ..] = table.lines()[..] else panic("there's a header")
  starts = ["OPTION", "ARGUMENT", "DESCRIPTION"].map(title => header.cut_text(title).0.size)
  var left = rows.flat_map(row => row.spellings).reversed(), descriptions = List<Text>()
  for line in table.lines()[1..] {
    padded = line.pad_end(header.size)
    for usage in padded[starts[0]..starts[1]].split(',') {
      if usage.is_blank() { continue }
      spelling = left.pop() else panic("the table has too many spellings")
      expect padded[..starts[0]].trim() == "{spelling.line}"
      expect usage.trim() == spelling.name + spelling.suffix()
      if spelling.argument is some(taken) {
        expect padded[starts[1]..starts[2]].trim()
          == "{if taken.optional { "optional" } else { "required" }}, line {taken.line}"
      }
    }

    if not padded[starts[2]..].is_blank() { descriptions.push(padded[starts[2]..].trim()) }
  }

  expect left.is_empty()
  expect descriptions == rows.flat_map(row => {
    choices = row.choices.map(choice => "{choice.value} (line {choice.line})")
    [row.description]
      + if choices.is_empty() { List<Text>() } else { ["choices: {choices.join(", ")}"] }
  })
}

test "a page reads back as the program that it was written from" (
  entries: List<Entry>,
  summary: List<Use>,
) {
  var writer = Writer {}, rows = List<Row>(), introduced = List<(Text, Int)>()
  _ = writer.write(".TH X 1\n.SH SYNOPSIS\n.B x")
  for use in summary {
    _ = writer.write(use.form.source.replace("#", bold(use.name.spelled(use.slot))))
  }

  _ = writer.write(".SH OPTIONS")
  for entry in entries {
    rows.append(writer.define(entry, rows))
    decoy = entry.decoy else continue
    line = writer.write("{decoy.before}\n{bold(entry.decoy_name.long)}")
    _ = writer.write(decoy.after)
    if decoy is :lead_in | :level_lead_in { introduced.push((entry.decoy_name.long, line)) }
  }

  inferred = read(writer.page)
  printed = json.decode<Printed>(export.text(inferred))
  expect printed.options == rows
  defined = rows.flat_map(row => row.spellings.map(spelling => spelling.name))
  expect inferred.left_out.map(name => (name.text, name.line))
    == introduced.filter(((name, _)) => not defined.has(name))
  expect printed.disagreements.map(each => (each.kind, each.option, copy each.message.cut(':').0))
    == expected_disagreements(summary, rows)
      .map(((kind, name, line)) => (kind, name, "line {line}"))

  report_text = report.text(inferred)
  (table, some(comparison)) = report_text.cut_text("\n\n") else panic("there are two parts")
  if not rows.is_empty() { expect_table(table, rows) }
  expect comparison.lines()[1..].map(line => copy line.trim())
    == printed.disagreements.map(each => each.message)
}

// Ways to print the text that replaces the @, and join it to what follows. That counts as being on
// the line that's `below` lines down from where the way starts.
table Way     | below: Int | source: Str {
  plain       | 0          | "@"
  continued   | 2          | "\\\n\\\n@"
  commented   | 2          | ".\\\" one\n\\# two\n@\\\" three"
  moved       | 1          | "\\h'1\\\nn'@"
  font        | 1          | ".B \\\n\"@\""
  quoted      | 1          | ".B \"\\\n@\""
  alternating | 2          | ".BR \"\\\n\" \\\n\"@\""
  conditional | 2          | ".if n \\\{\\\n.nop \\\n@\n.\\}"
  otherwise   | 4          | ".ie t \\\{\\\nno\n.\\}\n.el \\\n@"
  ignored     | 3          | ".ig\nno\n..\n@"
  macro       | 4          | ".de m\n\\\n@\n..\n.m"
  passed      | 3          | ".de m\n\\\\$1\n..\n.m \\\n\"@\""
  string      | 2          | ".ds s \\\n@\n\\*s"
}

// Returns the line that each text counts as being on.
fn Writer.join(edit self, texts: [Text], ways: [Way]) -> List<Int> {
  var lines = List<Int>()
  for at, text in texts {
    lines.push(@line + 1 + ways[at].below)

    // The font is always the same, since a list of values ends where bold ones give way to plain.
    _ = @write(ways[at].source.replace("@", "\\fR{text}\\c"))
  }

  _ = @write(`\&`)
  lines
}

test "each name, argument and choice has its own line, however the page breaks its lines" (
  ways: [Way; 15],
  has_crlf: Bool,
) {
  var writer = Writer {}
  _ = writer.write("'\\\" t\n.SH SYNOPSIS\nx\n\n.SH OPTIONS\n.TP")
  first = writer.join(["-a, ", "--all=", "WHEN"], ways[..3])
  listed = writer.join(["WHEN is one of ", "on or ", "off."], ways[3..6])
  _ = writer.write(".TP")
  second = writer.join(["-b \{", "up|", "down}"], ways[6..9])
  _ = writer.write(".TP\n-c")
  stated = writer.join(["Takes an ", "argument."], ways[9..11])
  _ = writer.write(".TP\n-d MODE\n.PP")
  shared = writer.join(["MODE ", "can be ", "fast or ", "slow."], ways[11..])

  page = writer.page.replace("\n", if has_crlf { "\r\n" } else { "\n" })
  found = read(page).options
  expect found[0].spellings.map(each => each.name.line) == first[..2]
  expect found[..3].flat_map(option => option.spellings.filter_map(each => each.argument?.line))
    == [first[2], first[2], second[0], stated[1]]
  expect found.flat_map(option => option.choices.map(choice => choice.line))
    == listed[1..] + second[1..] + shared[2..]
}

test "so does an added spelling" {
  var writer = Writer {}
  _ = writer.write(".SH OPTIONS\n.TP\n--all")
  lines = writer.join(["Undo it with ", "--no-all", "."], [each(Way.all), each(Way.all), :plain])
  added = read(writer.page).options[1]
  expect added.spellings[0].name == glyphs.Quote { text: "--no-all", line: lines[1] }
  expect added.description == "Undo it with --no-all."
}

// Pieces of roff, which in any order reach far more of the reader than random bytes do.
const fragments: List<Text> = [
  "\n.SH OPTIONS\n",
  "\n.SH SYNOPSIS\n",
  "\n.SS ",
  "\n.TP\n",
  "\n.TP\n-a",
  "\n.TP\n-a X\n",
  "\n.TQ\n",
  "\n.IP ",
  "\n.HP\n",
  "\n.PP\n",
  "\n.RS\n",
  "\n.RE\n",
  "\n.BI ",
  "\n.OP ",
  "\n.nf\n",
  "\n.in +1\n",
  "\n.if ",
  "\n.ie n ",
  "\n.el ",
  "\n.de x\n",
  "\n..\n",
  "\n.x ",
  "\n.ds y ",
  "\n.tr ",
  "\n",
  " ",
  "-",
  "-a",
  "--b",
  "--no-b",
  "[no-]",
  "=",
  "[",
  "]",
  "\{",
  "}",
  "(",
  ")",
  "<",
  ">",
  "|",
  ", ",
  ": ",
  ". ",
  " - ",
  "\"",
  "'",
  "?",
  "•",
  "é",
  "X",
  "on",
  "on|X",
  "one of on or\nX.",
  "\\\n",
  " or ",
  "one of ",
  "Takes an argument",
  "Example",
  `\`,
  `\fB`,
  `\fI`,
  `\c`,
  `\{`,
  `\}`,
  `\*y`,
  `\$1`,
  `\(`,
  `\s`,
  `\h'`,
  `\N'27'`,
  "\u{1b}",
  "\u{202e}",
]

// Whether the line has the text's first character, or something that may stand for it.
fn may_start_on(page: Str, line: Int, text: Str) -> Bool {
  source = page.lines()[line - 1]
  first = text.first_chars(1)
  source.contains(first)
    or [".x", `\*`, `\(`, `\[`].any(call => source.contains(call))
    or first == "\u{fffd}"
    or (first == "[" and page.contains(".OP"))
    or page.contains(".tr")
}

fn mixed(picks: [List<u16>]) -> Text {
  picks.flat_map(group => group.map(pick => fragments[Int(pick) % fragments.size])).join("")
}

test "any mix of roff is read safely, and its evidence is on the page" (picks: List<List<u16>>) {
  page =
    ".SH OPTIONS\n" + each("", ".TP\n-a on|", ".TP\n-a X\none of on, ", ".TP\n--b\n") + mixed(picks)
  inferred = read(page) catch :runaway { return }
  printed = report.text(inferred) + export.text(inferred)
  expect not printed.char_list().any(char => char != '\n' and char.is_unsafe_to_print())
  lines = page.lines()
  for spelling in inferred.options.flat_map(option => option.spellings) {
    expect spelling.name.text.starts_with("-") and not lines[spelling.name.line - 1].is_blank()
    expect may_start_on(page, spelling.name.line, "-")
    argument = spelling.argument else continue
    expect not lines[argument.line - 1].is_blank()
    expect may_start_on(page, argument.line, glyphs.text_of(argument.written))
  }

  for choice in inferred.options.flat_map(option => option.choices) {
    expect may_start_on(page, choice.line, choice.text)
  }
}

// Returns the JSON without its digits, and then the lines that the table and the warnings name.
fn findings(page: Str) -> (Text, List<Int>) {
  inferred = read(page) catch e { return (e.message(), []) }
  var lines = inferred.left_out.map(name => name.line)
  for option in inferred.options {
    lines.append(option.spellings.map(spelling => spelling.name.line))
    lines.append(option.spellings.filter_map(spelling => spelling.argument?.line))
    lines.append(option.choices.map(choice => choice.line))
  }

  (export.text(inferred).split_in(digits).list().join(""), lines)
}

const digits = ascii_set("0123456789")

// Tries the line above each of the page's, and below the last.
fn expect_only_renumbers(added: Str, page: Str) {
  (text, numbers) = findings(page)
  lines = page.lines()
  for at in 0..=lines.size {
    changed = (lines[..at] + [added] + lines[at..]).join("\n")
    expect findings("{changed}\n")
      == (text, numbers.map(line => if line > at { line + 1 } else { line }))
  }
}

test "a comment or a lone backslash on any line of a page changes only line numbers" {
  (way, decoy) = (each(Way.all), each(Decoy.all))
  page = ".SH SYNOPSIS\n[-y]\n.SH OPTIONS\n.TP\n{way.source.replace("@", "-a X")}\n"
    + "X is on or off.\n\nMore.\n{decoy.before}\n-z\n{decoy.after}\n.IP -b\nText.\n more\n"
  expect_only_renumbers(each(`\# .SH EXAMPLES \`, `\`), page)
}

test "nor does a comment in any mix of roff" (picks: List<List<u16>>) {
  expect_only_renumbers(`\# note`, ".SH OPTIONS\n.TP\n-a {mixed(picks.first_items(8))}\n")
}

test "nor does one inside an escape that's continued" {
  opening = each("", "(", "[", "'", "+")
  for code in 33..127 {
    escape = "\\{Char(u8(code))}{opening}"
    expect_only_renumbers(`\# note`, ".SH OPTIONS\n.TP\n-a\nAll {escape}\\\n'1' of [them].\n")
  }
}

test "whatever its fonts, a spelling is more than hyphens and a no" {
  fonts = [each("R", "I"), each("R", "I"), each("R", "B", "I")]
  pieces = [each("-", "--"), each("", "[no]", "[no-]", "[no-][no-]"), each("", "x", "<x>")]
  var word = ""
  for at, piece in pieces { word.add("\\f{fonts[at]}{piece}") }
  found = read(".SH SYNOPSIS\n[{word}]\n.SH OPTIONS\n.TP\n{word}\n.TP\n-a, {word}\nText.")
  printed = json.decode<Printed>(export.text(found))
  spellings = printed.options.flat_map(row => row.spellings)
  expect spellings.all(spelling => spelling.argument is none)
  for name in spellings.map(each => each.name) + printed.disagreements.map(each => each.option) {
    expect name == "-a" or name.ends_with("x")
  }
}
