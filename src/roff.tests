import ./glyphs { text_of }

// Shows a request as .NAME, and puts *stars* around bold text and _lines_ around italics.
fn shown(page: Str) -> Text {
  read(page)
    .map(piece => match piece {
      :text(text) => marked(text)
      :request(name, arguments) => ".{name}" + arguments.map(each => " {marked(each)}").join("")
    })
    .join("; ")
}

fn marked(text: [Glyph]) -> Text {
  text
    .chunks_by(glyph => glyph.font)
    .map(run => match run[0].font {
      :roman => text_of(run)
      :bold => "*{text_of(run)}*"
      :italic => "_{text_of(run)}_"
    })
    .join("")
}

test "font macros style their arguments, or else the next line" {
  expect shown(".B a b\n.BR c \", \" d\n.I\ne\nf") == "*a b*; *c*, *d*; _e_; f"
  expect shown(".BI \\-o\\c\n.I file\nnext") == "*-o*_file_; next"
  expect shown(`.B "\-\-show\\-limits"`) == "*--show-limits*"
}

test "a font that a tag leaves on doesn't reach its paragraph" {
  expect shown(".TP\n\\fB\\-a\nall\n.IP \\fIb 4\nc") == ".TP; *-a*; all; .IP _b_ _4_; c"
}

test "only the branch for a terminal is read" {
  expect shown(".ie n a\n.el b\n.if t \\\{\\\nc\n.if n \\\{d\n.\\}\n.\\}\ne") == "a; e"
  expect shown(".if  !'po4a'hide' .B a\n.if 'x'y' b\n.if \\n(.g \\\{\\\n.I c\n.\\}") == "*a*; _c_"
}

test "a page's own macros run where they're called" {
  page = ".de Op\n.TP\n.BI \\\\$1 \" \\\\$2\"\n.Op\n..\n.ig\nhidden\n..\n.Op \\-o file"
  expect shown(page) == ".TP; *-o*_ file_"
  expect read(page) is [_, :text(tag)] and tag.all(glyph => glyph.line == 9)
}

test "a macro's text is on the line that names the macro, even if the call is continued" {
  expect read(".de x\na\n..\n.x \\\n\n") is [:text([Glyph { line: 4, .. }])]
}

test "a continued request keeps its lines" {
  expect read(".if n \\\n.BI a \\\nb") is [:text([Glyph { line: 2, .. }, Glyph { line: 3, .. }])]
}

test "a reference's section keeps its own line" {
  expect shown(".MR ls 1") == "ls(1)"
  expect read(".MR a \\\n1") is [:text(text)] and text.map(glyph => glyph.line) == [1, 2, 2, 2]
}

test "macros that multiply are refused" {
  var page = ".de m0\n.xx {"x".repeat(5000)}\n..\n"
  for level in 1..40 { page.add(".de m{level}\n.m{level - 1}\n.m{level - 1}\n..\n") }
  expect read(page + ".m39") fails Runaway {}
  expect read(".if n ".repeat(500)) fails Runaway {}
}

test "a macro may be added to, redefined or given another end" {
  expect shown(".de x\na\n..\n.am x\nb\n..\n.x\n.de x END\nc\n.END\n.x") == "a; b; c"
}

test "a reference keeps the punctuation after it" {
  expect shown(".MR ls 1 .\n.MR cp") == "ls(1).; cp"
}

test "a string may be built from its own earlier value" {
  expect shown(".ds o --al\n.as o l\n\\*o") == "--all"
  expect shown(".ds o --al\n.ds o \\*ol\n\\*o") == "--all"
  expect shown(".ds h -\n.ds o \\*hall\n.ds h --\n\\*o") == "-all"
}

test "a string has the text that it was given at the time" (steps: [(Bool, u8, u8); 8]) {
  var page = "", values: List<Text> = ["", "", ""]
  for at, (appends, target, used) in steps {
    value = "{at}{values[used % 3]}"
    page.add(".{if appends { "as" } else { "ds" }} s{target % 3} {at}\\*[s{used % 3}]\n")
    if appends { values[target % 3].add(value) } else { values[target % 3] = value }
  }

  expect shown(page + `\*[s0]/\*[s1]/\*[s2]`) == values.join("/")
}

test "a doubled backslash puts off reading a string until it's used" {
  expect shown(".ds o \\\\*hall\n.ds h --\n\\*o") == "--all"
}
