// The findings name the right lines, however a page breaks them and wherever it has comments.
import ./export
import ./glyphs
import ./manual
import ./samples { Decoy, Writer, mixed }

// Ways to print the text that replaces the @, and join it to what follows. That counts as being on
// the line that's `below` lines down from where the way starts.
table Way     | below: Int | source: Str {
  plain       | 0          | "@"
  continued   | 2          | "\\\n\\\n@"
  commented   | 2          | ".\\\" one\n\\# two\n@\\\" three"
  moved       | 1          | "\\h'1\\\nn'@"
  font        | 1          | ".B \\\n\"@\""
  quoted      | 1          | ".B \"\\\n@\""
  alternating | 2          | ".BR \"\\\n\" \\\n\"@\""
  conditional | 2          | ".if n \\\{\\\n.nop \\\n@\n.\\}"
  otherwise   | 4          | ".ie t \\\{\\\nno\n.\\}\n.el \\\n@"
  ignored     | 3          | ".ig\nno\n..\n@"
  macro       | 4          | ".de m\n\\\n@\n..\n.m"
  passed      | 3          | ".de m\n\\\\$1\n..\n.m \\\n\"@\""
  string      | 2          | ".ds s \\\n@\n\\*s"
}

// Returns the line that each text counts as being on.
fn write_joined(edit writer: Writer, texts: [Text], ways: [Way]) -> List<Int> {
  var lines = List<Int>()
  for at, text in texts {
    lines.push(writer.line + 1 + ways[at].below)

    // The font is always the same, since a list of values ends where bold ones give way to plain.
    _ = writer.write(ways[at].source.replace("@", "\\fR{text}\\c"))
  }

  _ = writer.write(`\&`)
  lines
}

test "each name, argument and choice has its own line, however the page breaks its lines" (
  ways: [Way; 15],
  has_crlf: Bool,
) {
  var writer = Writer {}
  _ = writer.write("'\\\" t\n.SH SYNOPSIS\nx\n\n.SH OPTIONS\n.TP")
  first = write_joined(edit writer, ["-a, ", "--all=", "WHEN"], ways[..3])
  listed = write_joined(edit writer, ["WHEN is one of ", "on or ", "off."], ways[3..6])
  _ = writer.write(".TP")
  second = write_joined(edit writer, ["-b \{", "up|", "down}"], ways[6..9])
  _ = writer.write(".TP\n-c")
  stated = write_joined(edit writer, ["Takes an ", "argument."], ways[9..11])
  _ = writer.write(".TP\n-d MODE\n.PP")
  shared = write_joined(edit writer, ["MODE ", "can be ", "fast or ", "slow."], ways[11..])

  page = writer.page.replace("\n", if has_crlf { "\r\n" } else { "\n" })
  found = manual.read(page).options
  expect found[0].spellings.map(each => each.name.line) == first[..2]
  expect found[..3].flat_map(option => option.spellings.filter_map(each => each.argument?.line))
    == [first[2], first[2], second[0], stated[1]]
  expect found.flat_map(option => option.choices.map(choice => choice.line))
    == listed[1..] + second[1..] + shared[2..]
}

test "an added spelling has its own line, however the page breaks its lines" {
  var writer = Writer {}
  _ = writer.write(".SH OPTIONS\n.TP\n--all")
  lines = write_joined(
    edit writer,
    ["Undo it with ", "--no-all", "."],
    [each(Way.all), each(Way.all), :plain],
  )
  added = manual.read(writer.page).options[1]
  expect added.spellings[0].name == glyphs.Quote { text: "--no-all", line: lines[1] }
  expect added.description == "Undo it with --no-all."
}

// Returns the JSON without its digits, and then the lines that the table and the warnings name.
fn findings(page: Str) -> (Text, List<Int>) {
  inferred = manual.read(page) catch e { return (e.message(), []) }
  var lines = inferred.left_out.map(name => name.line)
  for option in inferred.options {
    lines.append(option.spellings.map(spelling => spelling.name.line))
    lines.append(option.spellings.filter_map(spelling => spelling.argument?.line))
    lines.append(option.choices.map(choice => choice.line))
  }

  (export.text(inferred).split_in(digits).list().join(""), lines)
}

const digits = ascii_set("0123456789")

// Tries the line above each of the page's, and below the last.
fn expect_only_renumbers(added: Str, page: Str) {
  (text, numbers) = findings(page)
  lines = page.lines()
  for at in 0..=lines.size {
    changed = (lines[..at] + [added] + lines[at..]).join("\n")
    expect findings("{changed}\n")
      == (text, numbers.map(line => if line > at { line + 1 } else { line }))
  }
}

test "a comment or a lone backslash on any line of a page changes only line numbers" {
  (way, decoy) = (each(Way.all), each(Decoy.all))
  page = ".SH SYNOPSIS\n[-y]\n.SH OPTIONS\n.TP\n{way.source.replace("@", "-a X")}\n"
    + "X is on or off.\n\nMore.\n{decoy.before}\n-z\n{decoy.after}\n.IP -b\nText.\n more\n"
  expect_only_renumbers(each(`\# .SH EXAMPLES \`, `\`), page)
}

test "a comment in any mix of roff changes only line numbers" (picks: List<List<u16>>) {
  expect_only_renumbers(`\# note`, ".SH OPTIONS\n.TP\n-a {mixed(picks.first_items(8))}\n")
}

test "a comment inside an escape that's continued changes only line numbers" {
  opening = each("", "(", "[", "'", "+")
  for code in 33..127 {
    escape = "\\{Char(u8(code))}{opening}"
    expect_only_renumbers(`\# note`, ".SH OPTIONS\n.TP\n-a\nAll {escape}\\\n'1' of [them].\n")
  }
}
