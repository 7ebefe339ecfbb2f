import ./glyphs { Quote }
import ./helpers { options_in, read_label, rows_of, typeset }
import ./spellings { Spelling }
import ./tags

test "an option reads the same whichever of its alternatives is given as the default" {
  listed =
    each("no|yes|auto", "no | yes|auto", "<no|yes|auto>", "\{no, yes, auto}", "(no|yes|auto)")
  (start, end) = each(("=", ""), (" ", ""), (" [", "]"), ("=[", "]"), ("[=", "]"), (" N ", " FILE"))
  default = each(" [no]", " [yes]", `  [ \fIauto\fR ]`)
  (inner, outer) = if end == "]" { each((default, ""), ("", default)) } else { (default, "") }
  after = each("", ", -b")
  expect options_in(".TP\n--a{start}{listed}{inner}{end}{outer}{after}\nText.")
    == options_in(".TP\n--a{start}{listed}{end}{after}\nText.")
}

test "brackets after an argument are part of it, unless they repeat one of its alternatives" {
  label = each("no|yes [auto]", "no|yes [Yes]", "no|yes[yes]", "no|yes [no|yes]", "FILE [FILE]")
  expect rows_of("--a {label}") == "--a {label}"
}

test "an argument is told by its font, its brackets or its joint" {
  expect read_label(`-b\fIn\fP, \fB-c\fPn, -u<mode>, -e script`) == "-bn; -cn; -u<mode>; -e script"
  expect tags.parse(typeset(`-b\fIn\fP`)) is some(tag) and tag.spellings[0].name.text == "-b"
  expect read_label(`--a[=WHEN], --b [N], -i[SUF], --c=[X]`)
    == "--a[=WHEN]; --b [N]; -i[SUF]; --c[=X]"
  expect read_label(`--cursor=, --arg name value`) == "--cursor=…; --arg name value"
  expect read_label(`--author Full Name <Email>`) == "--author Full Name <Email>"
  expect read_label(`-s {a, -b}, -t [+-]N`) == "-s \{a, -b}; -t [+-]N"
}

test "an argument is on the line of its own first character" {
  tag = tags.parse(typeset("--out=\\\n\\fIfile\\fP")) else panic("it's a tag")
  expect tag.spellings is [Spelling { name: Quote { line: 1, .. }, argument: some(argument) }]
    and argument.line == 2
}

test "asides and prose aren't arguments, and the options in them aren't spellings" {
  expect read_label(`-a (same as -b), --all`) == "-a; --all"
  expect read_label(`--depth=N [default: 8]`) == "--depth=N"
  expect read_label(`-a is the same as -b`) == "-a // is the same as -b"
  expect read_label(`-a same as -b`) == "-a // same as -b"
  expect read_label(`-a implies -b`) == "-a // implies -b"
  expect read_label(`-a (--all) implies -b`) == "-a // implies -b"
  expect read_label(`-a lihat -b`) == "-a // lihat -b"
  expect read_label(`--to=FILE write it there, like -o`) == "--to=FILE // write it there, like -o"
  expect read_label(`-k, --keep: keep -x`) == "-k; --keep // keep -x"
  expect read_label(`-0 ... -9`) == "-0; -9"
}

test "an optional argument ends at its bracket, and a quoted one at its quote" {
  expect read_label("--reflog[=<n>[,<base>]] [<ref>]") == "--reflog[=<n>[,<base>]]"
  expect read_label(`-H "Name: value"`) == `-H "Name: value"`
}

test "what follows an argument or is inside it doesn't change how it's typed" {
  name = each("WHEN", `\fIname: value\fR`, `"Name: value"`, "'a - b'", "<a: b>", `\fIa - b\fR`)
  (start, end, joint, is_optional, operand) = each(
    (" ", "", Joint.separate, false, ""),
    ("=", "", Joint.equals, false, ""),
    ("[=", "]", Joint.equals, true, each("", " FILE", " [<ref>]", " usage")),
  )
  after = each("", ", -b", ": Text", ` \- Don't "mix" them`)
  tag = tags.parse(typeset("--a{start}{name}{end}{operand}{after}")) else panic("it's a tag")
  expect tag.spellings[0].argument is some(argument)
    and text_of(argument.written) == text_of(typeset(name))
    and (argument.joint, argument.is_optional) == (joint, is_optional)
  expect tag.spellings.size == if after == ", -b" { 2 } else { 1 }
  expect tag.has_colon == (after is not "" | ", -b")
}
