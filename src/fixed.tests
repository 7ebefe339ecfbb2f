import ./glyphs { Quote }
import ./helpers { options_in, rows_of }

test "a value that's written out is a choice, and isn't the short spelling's argument" {
  found = options_in(".IP --style=\\fIWORD\nx\n.IP \"-p, --style=\\fIslash\"\ny")
  expect found[1].spellings.map(spelling => spelling.usage()) == ["-p", "--style=slash"]
  expect found.map(option => option.choices) == [[], [Quote { text: "slash", line: 3 }]]
  expect rows_of("-C, --check=quiet, --check=silent") == "-C, --check=quiet, --check=silent"
  expect options_in(".IP -march=\\fIarch\nx\n.IP -march=\\fIcpu\ny").all(each => each.choices == [])
  expect rows_of("-e, --expression=script") == "-e script, --expression=script"
}

test "a short spelling keeps its argument if two subcommands give that different names" {
  found = options_in(".TP\n-o, --output=\\fIimage\nx\n.TP\n-o, --output=\\fIarchive\ny")
  expect found.map(option => option.spellings[0].usage()) == ["-o image", "-o archive"]
}

test "a short spelling stands for a written-out value only if it has no other" (
  labels: List<(u8, u8)>,
  is_italic: Bool,
) {
  drawn = labels.map(((short, word)) => (["-a", "-b", "-c"][short % 3], "v{word % 3}"))
  font = if is_italic { `\fI` } else { "" }
  page = drawn.map(((short, word)) => ".TP\n{short}, --style={font}{word}\nText.\n").join("")
  found = options_in(page + ".TP\n--style=WORD\nText.")
  for at, (short, word) in drawn {
    has_other = drawn.any(other => other.0 == short and other.1 != word)
    expect found[at].spellings[0].usage() == if has_other { "{short} {word}" } else { short }
    expect found[at].choices.size == if has_other { 0 } else { 1 }
  }
}

test "a stacked pair tells a name from a written-out value as one label does" (
  pairs: List<(u8, u8, Bool)>,
  is_italic: Bool,
) {
  font = if is_italic { `\fI` } else { "" }
  labels = pairs.map(((short, word, is_short_first)) => {
    pair: List<Text> = [["-a", "-b", "-c"][short % 3], "--style={font}v{word % 3}\\fR"]
    if is_short_first { pair } else { pair.reversed() }
  })

  // The spellings are on the same lines in both pages.
  pages = ["\n.TQ\n", ", \\\n\\\n"].map(between => {
    labels.map(pair => ".TP\n{pair.join(between)}\nText.\n").join("") + ".TP\n--style=WORD\nText."
  })

  expect options_in(pages[0]) == options_in(pages[1])
}
