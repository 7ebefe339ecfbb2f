// Writes what was inferred for a person to read.
import unicode
import ./compare { Disagreement }
import ./glyphs { Quote }
import ./manual { Manual }
import ./rows { Option }
import ./spellings { Spelling }

const option_columns = 34
const description_columns = 72

data Row { line: Text = "", option: Text = "", argument: Text = "", description: Text = "" }

pub fn text(manual: Manual) -> Text {
  "{option_table(manual.options)}\n{comparison(manual.disagreements)}"
}

fn comparison(disagreements: List<Disagreement>?) -> Text {
  found = disagreements else return "The page has no usage summary to compare with.\n"
  if found.is_empty() { return "No disagreements with the usage summary.\n" }
  lines = found.map(disagreement => "  {explain(disagreement)}\n")
  "{found.size.with_noun("disagreement", "disagreements")} with the usage summary:\n{lines.join("")}"
}

pub fn explain(disagreement: Disagreement) -> Text {
  match disagreement {
    :undefined(shown, similar) => {
      hint = if similar is some(name) { " (line {name.line} defines {name.text})" } else { "" }
      "line {shown.line}: {shown.text} is in the summary, but isn't defined{hint}"
    }
    :not_shown(defined) =>
      "line {defined.line}: {defined.text} is defined, but isn't in the summary"
    :argument(shown, defined) => "line {shown.name.line}: the summary has {shown.usage()}, "
      + "but line {defined.name.line} defines {defined.usage()}"
    :choice(option, shown) =>
      "line {shown.line}: the summary gives {option} the choice {shown.text}, "
        + "which its definition doesn't list"
  }
}

// Spellings that are too long for their column push the rest of their own row along, so that one of
// them can't widen the whole table.
fn option_table(options: [Option]) -> Text {
  if options.is_empty() { return "The page defines no options.\n" }
  header = Row { line: "LINE", option: "OPTION", argument: "ARGUMENT", description: "DESCRIPTION" }
  rows = [header] + options.flat_map(option => rows_of(option))
  line_width = width(rows, row => row.line.size)
  option_width = min(width(rows, row => unicode.display_width(row.option)), option_columns)
  argument_width = width(rows, row => row.argument.size)
  var out = ""
  for row in rows {
    cells = [
      row.line.pad_start(line_width),
      unicode.pad_end(row.option, option_width),
      row.argument.pad_end(argument_width),
      row.description,
    ]
    out.add("{cells.join("  ").trim_end()}\n")
  }

  out
}

fn width(rows: [Row], measure: fn(Row) -> Int) -> Int {
  rows.map(measure).max() else panic("there's a header")
}

// The usage is a whole item of the row's list, and the row has the spelling's lines.
spec fn shows(row: Row, spelling: Spelling, usage: [u8]) -> Bool {
  row.line == "{spelling.name.line}"
    and has_item(row.option, usage)
    and if spelling.argument is some(argument) {
      row.argument
        == "{if argument.is_optional { "optional" } else { "required" }}, line {argument.line}"
    }
}

spec fn has_item(list: [u8], item: [u8]) -> Bool {
  any at in 0..list.size + 1 {
    appears_at(list, item, at)
      and (at == 0 or list[at - 1] == ' ')
      and list.get(at + item.size) is none | some(',')
  }
}

// An option goes on in further rows, which are indented, if its spellings don't fit in one or
// don't have the same evidence.
fn rows_of(option: Option) -> List<Row> {
  claim every spelling in option.spellings {
    any row in result { shows(row, spelling, spelling.usage()) }
  }

  var rows = List<Row>()
  for at, spelling in option.spellings {
    invariant every done in option.spellings[..at] {
      any row in rows { shows(row, done, done.usage()) }
    }

    var row = row_of(spelling)
    if edit rows.last() is some(above) {
      above.option.add(",")
      if can_share_row(above, row) {
        above.option.add(" {row.option}")
        if above.argument.is_empty() { above.argument = row.argument }
        continue
      }

      row.option = "  {row.option}"
    }

    rows.push(row)
  }

  rows[0].description = unicode.truncate(option.description, description_columns)
  for index, line in choice_lines(option.choices) {
    if index + 1 == rows.size { rows.push(Row {}) }
    rows[index + 1].description = line
  }

  rows
}

// Choices that come from the same source line share one mention of it.
fn choice_lines(choices: [Quote]) -> List<Text> {
  label = "choices:"
  var lines = List<Text>()
  for at, choice in choices {
    next = choices.get(at + 1)
    source = if next?.line == choice.line { "" } else { " (line {choice.line})" }
    item = "{choice.text}{source}{if next is none { "" } else { "," }}"
    if edit lines.last() is some(last)
        and unicode.display_width("{last} {item}") <= description_columns {
      last.add(" {item}")
    } else {
      lines.push("{if at == 0 { label } else { " ".repeat(label.size) }} {item}")
    }
  }

  lines
}

fn row_of(spelling: Spelling) -> Row {
  row = Row { line: "{spelling.name.line}", option: spelling.usage() }
  argument = spelling.argument else return row
  need = if argument.is_optional { "optional" } else { "required" }
  Row { ..row, argument: "{need}, line {argument.line}" }
}

fn can_share_row(above: Row, row: Row) -> Bool {
  above.line == row.line
    and (above.argument == row.argument or above.argument.is_empty() or row.argument.is_empty())
    and unicode.display_width("{above.option} {row.option},") <= option_columns
}
