import ./helpers { blocks_of, options_in, typeset }

fn shown(found: [Quote]) -> Text { found.map(choice => choice.text).join(" ") }
fn from_argument(source: Str) -> Text { shown(in_argument(typeset(source))) }
fn from_list(page: Str) -> Text { shown(in_nested_list(blocks_of(page))) }

test "an argument may list its own choices" {
  written = each(`{on|off}`, `{on, off}`, `(on | off)`, `<on|off>`, `\fBon\fR|\fBoff`, `\fIon|off`)
  expect from_argument(written) == "on off"
  expect from_argument(`\fI{name|descriptor}`) == "name descriptor"
  expect from_argument(`DER|PEM`) == "DER PEM"
}

test "placeholders and ranges among an argument's alternatives aren't choices" {
  expect from_argument(`\fIjobs\fR|\fBauto`) == "auto"
  expect from_argument(`0-60|force|<n>|\fIfile\fR|poke`) == "force poke"
  expect from_argument(`0-60|force|<n>|file|poke`) == "force file poke"
  expect from_argument(each(`<data|filename>`, `\fIuser\fR|\fIgroup`, `low,high`, `{file}`)) == ""
}

test "the labels or bullets in a description may list the choices" {
  page = each(
    "Pick.\n.TP\na, b\nx\n.TP\nc (default)\ny",
    ".PP\na\n.RS\nx\n.RE\n.PP\n\"b\" or \"c\"\n.RS\ny\n.RE",
    ".IP \\(bu\n\\fIa\\fR \\- x\n.IP \\(bu\n\\fBb\\fR: y\n.IP \\(bu\n\\fBc\\fR",
    ".IP a\nx\n.RS\n.IP deeper\ny\n.RE\n.IP b\n.IP c\n.PP\nFields:\n.IP d\n.IP e",
  )
  expect from_list(page) == "a b c"
}

test "a nested list of anything but values holds no choices" {
  page = each(
    ".IP \\(bu\nfirst: x\n.IP \\(bu\nsecond: y",
    ".IP %a\nx\n.IP %b\ny",
    ".IP -a\nx\n.IP -b\ny",
    ".IP \\fIFROM\\fR\nx\n.IP \\fITO\\fR\ny",
    ".IP key=value\nx\n.IP \"two words\"\ny",
  )
  expect from_list(page) == ""
}

test "only an option with an argument has choices, each with its own line" {
  list = "Pick.\n.RS\n.IP a\nx\n.IP b\ny\n.IP a\nz"
  expect options_in(".IP -m=M\n{list}")[0].choices
    == [Quote { text: "a", line: 4 }, Quote { text: "b", line: 6 }]
  expect options_in(".IP -m\n{list}")[0].choices == []
  expect options_in(".IP -m=COMMAND\n{list}")[0].choices == []
}

test "a nested list adds to a sentence's choices only if they overlap" {
  start = ".IP -m=M\nOne of a or b.\n.RS\n.IP c\nx\n.IP"
  expect options_in("{start} b")[0].choices.map(choice => choice.text) == ["a", "b", "c"]
  expect options_in("{start} d")[0].choices.map(choice => choice.text) == ["a", "b"]
}

// Returns each row's spellings and choices, with the word put back as a #.
fn read_with(word: Str, page: Str) -> List<Text> {
  options_in(page.replace("#", word)).map(option => {
    usages = option.spellings.map(spelling => spelling.usage())
    (usages + option.choices.map(choice => choice.text)).join(" ").replace(word, "#")
  })
}

test "a small word that nothing marks reads the same in a label, whatever it means" {
  word = each(values.placeholders)
  font = each(`\fR`, `\fB`)
  argument = each("=#", " #", "[=#]", "=#|b", "=\\fIa{font}|#", "=\{#,b}", "=(a|#)", "='#'|'b'")
  below = each("", "\n.TP\n-t, --k=other\nText.", "\n.RS\n.IP p\nOne.\n.IP q\nTwo.\n.RE")
  page = ".TP\n{font}-n, --k{argument}\nText.{below}"
  expect read_with(word, page) == read_with("tanggal", page)
}

test "in italics, capitals or angle brackets, a word such as file is still a placeholder" {
  word = each(`\fIfile\fR`, "FILE", "File")
  expect options_in(".TP\n--k=auto|{each(word, "<file>")}\nText.")[0].choices.size == 1
  expect options_in(".TP\n--k=<auto|file>\nText.")[0].choices == []
  expect options_in(".TP\n--k={word}\nText.\n.RS\n.IP p\nOne.\n.IP q\nTwo.")[0].choices == []
  expect options_in(".TP\n-n, --k={word}\nText.\n.TP\n--k=other\nText.")[0].spellings[0].argument
    is not none
}
