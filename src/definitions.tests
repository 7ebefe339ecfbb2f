import ./glyphs { text_of }
import ./helpers { blocks_of }

fn defined(page: Str) -> Text {
  find(blocks_of(page))
    .map(definition => {
      usages = definition.tags.flat_map(tag => tag.spellings.map(spelling => spelling.usage()))
      "{usages.join(" ")}: {definition.body.map(block => text_of(block.text)).join("/")}"
    })
    .join("; ")
}

test "each common style of definition is found" {
  page = each(
    ".TP\n.BR \\-a \", \" \\-\\-all\nshow all",
    ".IP \"\\fB\\-a\\fR, \\fB\\-\\-all\\fR\" 4\nshow all",
    ".PP\n\\-a, \\-\\-all\n.RS 4\nshow all\n.RE",
    ".HP\n\\-a, \\-\\-all\n.IP\nshow all",
    ".IP \\(bu\n\\fB\\-a\\fR, \\fB\\-\\-all\\fR: show all",
    ".IP \\(bu\n\\fB\\-a\\fR / \\fB\\-\\-all\\fR:\n.IP\nshow all",
    ".TP\n\\-a\n.TQ\n\\-\\-all\nshow all",
    ".TP\n\\-a\n.TP\n\\-\\-all\nshow all",
    ".PP\n\\-a\n.br\n\\-\\-all\n.RS\nshow all\n.RE",
  )
  expect defined("{page}\n.PP\nafter") == "-a --all: show all"
}

test "an option with no description isn't grouped with the next" {
  expect defined(".TP\n--a\n.TP\n--b\nb") == "--a: ; --b: b"
}

test "a subheading may be a label" {
  expect defined(".SS \"--wide, -W\"\na\n.PP\nb\n.SS Other\nc") == "--wide -W: a/b"
  expect defined(".SS --list\na\n.TP\n-x\nb") == "--list: a; -x: b"
}

test "options may be listed under a subcommand" {
  expect defined(".TP\nadd\nAdds.\n.RS\n.TP\n-f\nforce\n.RE") == "-f: force"
}

test "options listed in another's description are only mentioned" {
  expect defined(".TP\n-a\nImplies\n.RS\n.TP\n-b\nb\n.RE") == "-a: Implies/-b/b"
}

test "prose, code and references to other pages define nothing" {
  page = each(
    ".PP\n-a\n.PP\nnot indented",
    ".PP\n-a is described in the following\n.RS\nx\n.RE",
    ".PP\n-a implies:\n.RS\nx\n.RE",
    ".nf\n-a\n.RS\nx\n.RE\n.fi",
    ".TP\n-l option of ls(1)\nx",
    ".TP\n-l (ls(1))\nx",
    ".TP\nls -l\nx",
    ".IP \\(bu\n\\fB-a\\fR is now the default: yes",
  )
  expect defined(page) == ""
}

test "a label in unfilled text or a table defines nothing, and the next one outside it does" {
  (open, close) = each(
    (".EX", ".EE"),
    (".nf", ".fi"),
    (".TS", ".TE"),
    (".EX\n.nf\na\n.fi", ".EE"),
    (".TS\n.nf\na\n.fi", ".TE"),
    (".EX", ".SH MORE"),
  )
  label = each(".TP\n-z", ".TQ\n-z", ".IP -z", ".HP\n-z\n.IP", ".IP \\(bu\n\\fB-z\\fR:")
  expect defined("{open}\n{label}\nx\n{close}\n.TP\n-a\nall") == "-a: all"
}

test "an entry in an index of other pages defines nothing" {
  expect defined(".PP\n\\fB--accept\\fR\n.RS 4\n\\fBsystemd-socket-activate\\fR(1)\n.RE") == ""
}

test "a label above only the names of pages is a reference, and one above any other word isn't" {
  label = each(".TP\n-a", ".IP -a", ".PP\n-a\n.RS", ".SS -a", ".TP\n-a\n.TQ\n--all")
  page = each("ls(1)", ".BR git-log (1)", ".MR x.conf 5\n", "req(1ssl)")
  more = each("", ", cp(1)", ",\n.br\ncp(1).")
  expect defined("{label}\n{page}{more}") == ""
  expect defined("{label}\nSee\n{page}{more}").starts_with("-a")
  expect defined("{label}\n{page}{more}\n.sp\nLists all.").starts_with("-a")
}
