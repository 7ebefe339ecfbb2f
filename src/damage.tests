// Damaged and senseless pages have to be read safely. The scripts in test/ try the huge ones.
import tasks
import ./export
import ./glyphs
import ./manual
import ./report
import ./samples { mixed }

const nilai: [u8] = embed "../examples/nilai.1"

test "a damaged page neither hangs the program nor prints a control code" (
  changes: List<(u16, u8)>,
  size: u16?,
) {
  var page = copy nilai
  for (position, byte) in changes { page[Int(position) % page.size] = byte }
  if size is some(kept) { page.truncate(kept) }
  printed = tasks.isolated(
    limits: tasks.Limits { cpu: :total(1s), memory: 1 << 28 },
    () => report.text(manual.read(page)) catch e { e.message() },
  )
  expect not printed.char_list().any(char => char != '\n' and char.is_unsafe_to_print())
}

// Whether the line has the text's first character, or something that may stand for it.
fn may_start_on(page: Str, line: Int, text: Str) -> Bool {
  source = page.lines()[line - 1]
  first = text.first_chars(1)
  source.contains(first)
    or [".x", `\*`, `\(`, `\[`].any(call => source.contains(call))
    or first == "\u{fffd}"
    or (first == "[" and page.contains(".OP"))
    or page.contains(".tr")
}

test "any mix of roff is read safely, and its evidence is on the page" (picks: List<List<u16>>) {
  page =
    ".SH OPTIONS\n" + each("", ".TP\n-a on|", ".TP\n-a X\none of on, ", ".TP\n--b\n") + mixed(picks)
  inferred = manual.read(page) catch :runaway { return }
  printed = report.text(inferred) + export.text(inferred)
  expect not printed.char_list().any(char => char != '\n' and char.is_unsafe_to_print())
  lines = page.lines()
  for spelling in inferred.options.flat_map(option => option.spellings) {
    expect spelling.name.text.starts_with("-") and not lines[spelling.name.line - 1].is_blank()
    expect may_start_on(page, spelling.name.line, "-")
    argument = spelling.argument else continue
    expect not lines[argument.line - 1].is_blank()
    expect may_start_on(page, argument.line, glyphs.text_of(argument.written))
  }

  for choice in inferred.options.flat_map(option => option.choices) {
    expect may_start_on(page, choice.line, choice.text)
  }
}
