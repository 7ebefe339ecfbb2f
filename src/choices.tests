import ./helpers { blocks_of, typeset }

fn shown(found: [Quote]) -> Text { found.map(choice => choice.text).join(" ") }
fn from_argument(source: Str) -> Text { shown(in_argument(typeset(source))) }
fn from_list(page: Str) -> Text { shown(in_nested_list(blocks_of(page))) }

test "an argument may list its own choices" {
  written = each(`{on|off}`, `{on, off}`, `(on | off)`, `<on|off>`, `\fBon\fR|\fBoff`, `\fIon|off`)
  expect from_argument(written) == "on off"
  expect from_argument(`\fI{name|descriptor}`) == "name descriptor"
  expect from_argument(`DER|PEM`) == "DER PEM"
}

test "placeholders and ranges among them aren't choices" {
  expect from_argument(`\fIjobs\fR|\fBauto`) == "auto"
  expect from_argument(`0-60|force|<n>|\fIfile\fR|poke`) == "force poke"
  expect from_argument(`0-60|force|<n>|file|poke`) == "force file poke"
  expect from_argument(each(`<data|filename>`, `\fIuser\fR|\fIgroup`, `low,high`, `{file}`)) == ""
}

test "so may the labels or bullets in its description" {
  page = each(
    "Pick.\n.TP\na, b\nx\n.TP\nc (default)\ny",
    ".PP\na\n.RS\nx\n.RE\n.PP\n\"b\" or \"c\"\n.RS\ny\n.RE",
    ".IP \\(bu\n\\fIa\\fR \\- x\n.IP \\(bu\n\\fBb\\fR: y\n.IP \\(bu\n\\fBc\\fR",
    ".IP a\nx\n.RS\n.IP deeper\ny\n.RE\n.IP b\n.IP c\n.PP\nFields:\n.IP d\n.IP e",
  )
  expect from_list(page) == "a b c"
}

test "other lists hold no choices" {
  page = each(
    ".IP \\(bu\nfirst: x\n.IP \\(bu\nsecond: y",
    ".IP %a\nx\n.IP %b\ny",
    ".IP -a\nx\n.IP -b\ny",
    ".IP \\fIFROM\\fR\nx\n.IP \\fITO\\fR\ny",
    ".IP key=value\nx\n.IP \"two words\"\ny",
  )
  expect from_list(page) == ""
}
