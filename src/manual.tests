// These tests make pages up, and read the findings back from the printed table and JSON.
import json { Json }
import ./export
import ./report
import ./samples { Decoy, Writer }

// These differ only in case or in their hyphens, so that any looseness mixes them up.
table Name | short: Str | long: Str    | other_short: Str | other_long: Str {
  lower    | "-v"       | "--verbose"  | "-x"             | "--loud"
  upper    | "-V"       | "--Verbose"  | "-X"             | "--Loud"
  single   | "-w"       | "-verbose"   | "-y"             | "-loud"
  triple   | "-W"       | "---verbose" | "-Y"             | "---loud"
}

// One of an option's spellings, and the name that the page gives its argument.
table Slot    | is_long: Bool | argument: Str {
  short       | false         | "M"
  long        | true          | "MODE"
  other_short | false         | "K"
  other_long  | true          | "KIND"
}

fn Name.spelled(self, slot: Slot) -> Text {
  match slot {
    :short => @short
    :long => @long
    :other_short => @other_short
    :other_long => @other_long
  }
}

type Shape = pair | reversed | lone_short | lone_long | two_shorts | two_longs | two_pairs

fn Shape.slots(self) -> List<Slot> {
  match self {
    :pair => [:short, :long]
    :reversed => [:long, :short]
    :lone_short => [:other_short]
    :lone_long => [:long]
    :two_shorts => [:short, :other_short, :long]
    :two_longs => [:long, :other_long, :short]
    :two_pairs => [:short, :long, :other_short, :other_long]
  }
}

type Style = tagged | indented | inset | hanging | stacked
type Takes = nothing | required | optional | listed | nested

data Entry {
  name: Name,
  shape: Shape,
  shorts_show_argument: Bool,
  style: Style,
  takes: Takes,
  negated: List<(Name, Slot)>,
  decoy: Decoy?,
  decoy_name: Name,
}

// How the summary shows a spelling, which replaces the #.
table Form | source: Str {
  unclear  | "# |"
  bare     | "[#]"
  required | `[# \fIARG\fR]`
  optional | `[#[=\fIARG\fR]]`
  choices  | "[# \{on|never}]"
}

data Use { name: Name, slot: Slot, form: Form }

// The JSON, as README.md describes it.
data Printed { options: List<Row>, disagreements: List<Finding> }
data Row { spellings: List<Spelled>, choices: List<Choice>, description: Text }
data Spelled { name: Text, line: Int, argument: Taken? }
data Taken { name: Text, line: Int, optional: Bool, joint: Text }
data Choice { value: Text, line: Int }
data Finding { kind: Text, option: Text, message: Text }

Printed is Json

fn bold(name: Str) -> Text { "\\fB{name.replace("-", `\-`)}\\fR" }

// Returns the spelling as a label shows it, if the label is on this line.
fn Entry.shown(self, slot: Slot, line: Int) -> Spelled {
  name = @name.spelled(slot)
  shows_argument = slot.is_long or @shorts_show_argument or @shape == :lone_short
  if @takes == :nothing or not shows_argument { return Spelled { name, line, argument: none } }
  joint = if slot.is_long { "equals" } else { "separate" }
  argument = Taken { name: slot.argument, line, optional: @takes == :optional, joint }
  Spelled { name, line, argument }
}

// Returns what follows the name, with its argument's name between the two marks.
fn Spelled.suffix(self, start: Str = "", end: Str = "") -> Text {
  taken = @argument else return ""
  name = "{start}{taken.name}{end}"
  if taken.joint == "equals" {
    if taken.optional { "[={name}]" } else { "={name}" }
  } else {
    if taken.optional { " [{name}]" } else { " {name}" }
  }
}

// Returns what should be read from the entry, which is its own row and then any added ones.
// `above` is the rows so far.
fn define(edit writer: Writer, entry: Entry, above: [Row]) -> List<Row> {
  slots = entry.shape.slots()
  var spellings = List<Spelled>()
  for at, slot in slots {
    below = if entry.style == :indented {
      1
    } else if entry.style == :stacked {
      2 * at + 2
    } else {
      2
    }

    spellings.push(entry.shown(slot, writer.line + below))
  }

  sources = spellings.map(each => bold(each.name) + each.suffix(`\fI`, `\fR`))
  label = sources.join(", ")
  _ = writer.write(match entry.style {
    :tagged => ".TP\n{label}"
    :indented => ".IP \"{label}\" 4"
    :inset => ".PP\n{label}\n.RS 4"
    :hanging => ".HP\n{label}\n.IP"
    :stacked => ".TP\n{sources.join("\n.TQ\n")}"
  })

  _ = writer.write("Does it. Like \\fB\\-\\-other\\fR.")
  var choices = List<Choice>()
  if entry.takes == :listed {
    choices.push(Choice { value: "on", line: writer.write("MODE is one of on") })
    choices.push(Choice { value: "off", line: writer.write("or off.") })
  } else if entry.takes == :nested {
    choices.push(Choice { value: "on", line: writer.write(".RS\n.IP on") })
    choices.push(Choice { value: "off", line: writer.write("yes\n.IP off") })
    _ = writer.write("no\n.RE")
  }

  var added = List<Row>()
  for (other, slot) in entry.negated {
    stem = other.spelled(slot).trim_prefix("-").trim_prefix("-")
    name = "--no-{stem}"
    line = writer.write(
      "{if entry.style == :inset { ".PP" } else { ".IP" }}\nIt can be undone. Use\n{bold(name)} to."
    )
    is_listed = (above + added).any(row => row.spellings[0].name == name)
    if spellings.any(each => each.name == "--{stem}") and not is_listed {
      added.push(Row {
        spellings: [Spelled { name, line, argument: none }],
        choices: [],
        description: "Use {name} to.",
      })
    }
  }

  if entry.style == :inset { _ = writer.write(".RE") }
  is_pair = slots.size == 2 and entry.name is :lower | :upper
  if (entry.style != :stacked or is_pair) and entry.takes is not :nothing | :optional {
    for at in 0..slots.size {
      if spellings[at].argument is not none { continue }
      lender = slots[at..].first_where(each => each.is_long)
        else slots.last_where(each => each.is_long)
        else panic("there's a long one")
      line = spellings[slots.find(lender) else panic("it's one of them")].line
      spellings[at].argument = Taken {
        name: lender.argument,
        line,
        optional: false,
        joint: "separate",
      }
    }
  }

  [Row { spellings, choices, description: "Does it." }] + added
}

const first_use_line = 4

// Returns the kind, the option and the first line that's named, for each disagreement.
fn expected_disagreements(summary: [Use], rows: [Row]) -> List<(Text, Text, Int)> {
  var undefined = List<(Text, Text, Int)>(), differing = List<(Text, Text, Int)>()
  for at, use in summary {
    name = use.name.spelled(use.slot)
    line = first_use_line + at
    defined = rows.flat_map(row => row.spellings).filter(spelling => spelling.name == name)
    if defined.is_empty() {
      if not undefined.any(each => each.1 == name) { undefined.push(("undefined", name, line)) }
      continue
    }

    if use.form == :unclear or summary[..at].has(use) { continue }
    takes_none = defined.all(spelling => spelling.argument is none)
    needs_one = defined.all(spelling => spelling.argument?.optional == false)
    has_choices =
      rows.any(row => not row.choices.is_empty() and row.spellings.any(each => each.name == name))
    if (takes_none and use.form != :bare) or (needs_one and use.form is :bare | :optional) {
      differing.push(("argument", name, line))
    } else if use.form == :choices and has_choices {
      differing.push(("choice", name, line))
    }
  }

  shown = summary.map(use => use.name.spelled(use.slot))
  for row in rows {
    first = row.spellings[0]
    if first.name.starts_with("--no-") { continue }
    if not row.spellings.any(spelling => shown.has(spelling.name)) {
      differing.push(("not_shown", first.name, first.line))
    }
  }

  undefined + differing
}

// Reads the table by the columns of its header, and expects it to show just these rows.
fn expect_table(table: Str, rows: [Row]) {
  [header, ..] = table.lines()[..] else panic("there's a header")
  starts = ["OPTION", "ARGUMENT", "DESCRIPTION"].map(title => header.cut_text(title).0.size)
  var left = rows.flat_map(row => row.spellings).reversed(), descriptions = List<Text>()
  for line in table.lines()[1..] {
    padded = line.pad_end(header.size)
    for usage in padded[starts[0]..starts[1]].split(',') {
      if usage.is_blank() { continue }
      spelling = left.pop() else panic("the table has too many spellings")
      expect padded[..starts[0]].trim() == "{spelling.line}"
      expect usage.trim() == spelling.name + spelling.suffix()
      if spelling.argument is some(taken) {
        expect padded[starts[1]..starts[2]].trim()
          == "{if taken.optional { "optional" } else { "required" }}, line {taken.line}"
      }
    }

    if not padded[starts[2]..].is_blank() { descriptions.push(padded[starts[2]..].trim()) }
  }

  expect left.is_empty()
  expect descriptions == rows.flat_map(row => {
    choices = row.choices.map(choice => "{choice.value} (line {choice.line})")
    [row.description]
      + if choices.is_empty() { List<Text>() } else { ["choices: {choices.join(", ")}"] }
  })
}

// Makes up a program, writes its page in the common styles with decoys all around, and expects to
// read back exactly that program from what's printed. The answer is noted as each line is written.
test "a page reads back as the program that it was written from" (
  entries: List<Entry>,
  summary: List<Use>,
) {
  var writer = Writer {}, rows = List<Row>(), introduced = List<(Text, Int)>()
  _ = writer.write(".TH X 1\n.SH SYNOPSIS\n.B x")
  for use in summary {
    _ = writer.write(use.form.source.replace("#", bold(use.name.spelled(use.slot))))
  }

  _ = writer.write(".SH OPTIONS")
  for entry in entries {
    rows.append(define(edit writer, entry, rows))
    decoy = entry.decoy else continue
    line = writer.write("{decoy.before}\n{bold(entry.decoy_name.long)}")
    _ = writer.write(decoy.after)
    if decoy is :lead_in | :level_lead_in { introduced.push((entry.decoy_name.long, line)) }
  }

  inferred = read(writer.page)
  printed = json.decode<Printed>(export.text(inferred))
  expect printed.options == rows
  defined = rows.flat_map(row => row.spellings.map(spelling => spelling.name))
  expect inferred.left_out.map(name => (name.text, name.line))
    == introduced.filter(((name, _)) => not defined.has(name))
  expect printed.disagreements.map(each => (each.kind, each.option, copy each.message.cut(':').0))
    == expected_disagreements(summary, rows)
      .map(((kind, name, line)) => (kind, name, "line {line}"))

  report_text = report.text(inferred)
  (table, some(comparison)) = report_text.cut_text("\n\n") else panic("there are two parts")
  if not rows.is_empty() { expect_table(table, rows) }
  expect comparison.lines()[1..].map(line => copy line.trim())
    == printed.disagreements.map(each => each.message)
}

test "whatever its fonts, a spelling is more than hyphens and a no" {
  fonts = [each("R", "I"), each("R", "I"), each("R", "B", "I")]
  pieces = [each("-", "--"), each("", "[no]", "[no-]", "[no-][no-]"), each("", "x", "<x>")]
  var word = ""
  for at, piece in pieces { word.add("\\f{fonts[at]}{piece}") }
  found = read(".SH SYNOPSIS\n[{word}]\n.SH OPTIONS\n.TP\n{word}\n.TP\n-a, {word}\nText.")
  printed = json.decode<Printed>(export.text(found))
  spellings = printed.options.flat_map(row => row.spellings)
  expect spellings.all(spelling => spelling.argument is none)
  for name in spellings.map(each => each.name) + printed.disagreements.map(each => each.option) {
    expect name == "-a" or name.ends_with("x")
  }
}
