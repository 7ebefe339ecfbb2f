import ./helpers { typeset }
import ./spellings { Joint }

fn read(source: Str) -> Text {
  tag = parse(typeset(source)) else return "none"
  usages = tag.spellings.map(spelling => spelling.usage()).join("; ")
  if tag.remark.is_empty() { usages } else { "{usages} // {text_of(tag.remark)}" }
}

test "spellings keep their case and their hyphens" {
  expect read(`\fB\-a\fR, \fB\-A\fR, \-all, \-\-All, \-\-\-all`) == "-a; -A; -all; --All; ---all"
  expect read(`"-XX:+UseTLAB"`) == "-XX:+UseTLAB"
  expect read(`-?, --c++, --tls1.2, --a_b, -0`) == "-?; --c++; --tls1.2; --a_b; -0"
}

test "spellings may be separated in many ways" {
  separator = each(", ", ",", " ", "|", " | ", "/", " / ", " or ", ", or ", " atau ")
  expect read("-a{separator}--all") == "-a; --all"
  expect read("-o \\fIout\\fP{separator}--out=\\fIout\\fP") == "-o out; --out=out"
}

test "an argument is told by its font, its brackets or its joint" {
  expect read(`-b\fIn\fP, \fB-c\fPn, -u<mode>, -e script`) == "-bn; -cn; -u<mode>; -e script"
  expect parse(typeset(`-b\fIn\fP`)) is some(tag) and tag.spellings[0].name.text == "-b"
  expect read(`--a[=WHEN], --b [N], -i[SUF], --c=[X]`) == "--a[=WHEN]; --b [N]; -i[SUF]; --c[=X]"
  expect read(`--cursor=, --arg name value`) == "--cursor=…; --arg name value"
  expect read(`--author Full Name <Email>`) == "--author Full Name <Email>"
  expect read(`-s {a, -b}, -t [+-]N`) == "-s \{a, -b}; -t [+-]N"
}

test "an argument is on the line of its own first character" {
  tag = parse(typeset("--out=\\\n\\fIfile\\fP")) else panic("it's a tag")
  expect tag.spellings is [Spelling { name: Quote { line: 1, .. }, argument: some(argument) }]
    and argument.line == 2
}

test "a bracketed no gives two spellings" {
  expect read(`--[no-]sign=KEY`) == "--sign=KEY; --no-sign"
  expect read(`--[no-]verify, -f[no]pic`) == "--verify; --no-verify; -fpic; -fnopic"
}

test "asides and prose aren't arguments, and the options in them aren't spellings" {
  expect read(`-a (same as -b), --all`) == "-a; --all"
  expect read(`--depth=N [default: 8]`) == "--depth=N"
  expect read(`-a is the same as -b`) == "-a // is the same as -b"
  expect read(`-a same as -b`) == "-a // same as -b"
  expect read(`-a implies -b`) == "-a // implies -b"
  expect read(`-a (--all) implies -b`) == "-a // implies -b"
  expect read(`-a lihat -b`) == "-a // lihat -b"
  expect read(`--to=FILE write it there, like -o`) == "--to=FILE // write it there, like -o"
  expect read(`-k, --keep: keep -x`) == "-k; --keep // keep -x"
  expect read(`-0 ... -9`) == "-0; -9"
}

test "what only looks like an option is none" {
  expect read(each("", "-", "--", "- a", "ls -l", `-\fINUM\fP`, `\(enall`)) == "none"
  expect read(`-\fINUM\fP, --lines=NUM`) == "--lines=NUM"
}

test "a form such as -NUM that's set off is neither a spelling nor part of an argument" {
  expect read(`\fB-C\fI NUM\fR, \fB-\fINUM\fR, \fB--context=\fINUM`) == "-C NUM; --context=NUM"
  expect read(`\fB-s\fP, \fB--signal\fP, \fB-\fISIGNAL\fP`) == "-s; --signal"
  expect read(`-z\fIn\fP or --window=\fIn\fP or -\fIn\fP`) == "-zn; --window=n"
}

test "after only a space, or in brackets, such a form is the argument" {
  expect read(`-perm -\fImode\fR`) == "-perm -mode"
  expect read(`-t {\fIN\fR, -\fIN\fR}, -d \fIstart\fR-\fIend`) == "-t \{N, -N}; -d start-end"
}

// The ways of typing an option that a label may list. `usage` is empty if it isn't a spelling.
table Way  | source: Str                       | usage: Str {
  bare     | `\fB-a\fR`                        | "-a"
  spaced   | `\fB-b\fR \fIN\fR`                | "-b N"
  joined   | `-c\fIn\fR`                       | "-cn"
  equals   | `\fB--dd=\fIN\fR`                 | "--dd=N"
  unnamed  | `\fB--ee=\fR`                     | "--ee=…"
  maybe    | `--ff[=\fIN\fR]`                  | "--ff[=N]"
  signed   | `-perm -\fImode\fR`               | "-perm -mode"
  number   | `-\fINUM\fR`                      | ""
  signal   | `\fB-\fISIGNAL\fR`                | ""
  words    | `-\fIsignal name\fR`              | ""
  pair     | `-\fIn\fR,\fIm\fR`                | ""
  suffix   | `-\fIn\fR[\fBk\fR, \fBm\fR]`      | ""
  setting  | `--\fIkey\fR=\fIvalue\fR`         | ""
  angled   | "-<n>"                            | ""
  boost    | `\fB-g\fR [ \fB--gg\fR ] \fIN\fR` | "-g N"
  again    | "--hh [-h|--hh]..."               | "--hh"
  round    | `-i \fIN\fR (--ii|--iii)`         | "-i N"
  suffixed | "--jj[-too] <n>"                  | "--jj <n>"
  signs    | "-k [-1|0|1]"                     | "-k [-1|0|1]"
  feature  | `--ll=\fIcpu\fR[-ext]`            | "--ll=cpu[-ext]"
}

const gaps: List<Text> = [
  ", ",
  ",",
  "|",
  " | ",
  "/",
  " / ",
  "; ",
  " or ",
  ", or ",
  " and ",
  " to ",
  " atau ",
  " dan ",
  ";",
  " OR ",
  " and/or ",
  " & ",
  " through ",
  " sampai ",
  `\fI, \fR`,
  `\fI or \fR`,
]

test "a label gives just its spellings, each with its own argument and line" (
  first: Way,
  others: List<(u8, Way)>,
) {
  // Each way is on a source line of its own.
  ways = [first] + others.map(((_, way)) => way)
  source =
    first.source + others.map(((pick, way)) => "{gaps[pick % gaps.size]}\\\n{way.source}").join("")
  var expected = List<(Text, Int)>()
  for at, way in ways {
    if at == 0 and way == :boost {
      expected = [("-g", 1), ("--gg N", 1)]
    } else if not way.usage.is_empty() {
      expected.push((way.usage, at + 1))
    }
  }

  tag = parse(typeset(source))
  expect (tag is none) == expected.is_empty()
  if tag is some(found) {
    expect found.spellings.map(each => (each.usage(), each.argument?.line else each.name.line))
      == expected
    expect found.remark.is_empty()
  }
}

test "what's around a form reads as it would with no form" {
  expect read(`-a, -\fIN\fR \fIfile\fR`) == "-a file"
  expect read(`-a (old), -\fIN\fR, --all`) == "-a; --all"
  expect read(`-a, -\fIN\fR (old), --all`) == "-a; --all"
  expect read(`-a, -\fIN\fR: keep, or -\fIN\fR`) == "-a // keep, or -N"
  expect read(`-a, -\fIN\fR is like -b or -\fIM\fR`) == "-a // is like -b or -M"
  expect read(`-1 ... -\fIN\fR`) == "-1"
  expect read(`-\fIN\fR --lines=N`) == "--lines=N"
  expect read(`-\fIN\fR implies -x`) == "none"
}

test "a lone hyphen isn't a form, and nor is one in italics" {
  expect read(`-f FILE|-\fI \fR, \fI-N\fR`) == "-f FILE|-; -N"
  expect read("-, --stdin") == "--stdin"
  expect read(`-, -\fIN\fR, --stdin`) == "--stdin"
  expect read("-(, --start-group") == "--start-group"
}

test "a long name in brackets after a first, short spelling reads as it would after a comma" {
  short = each("-f", `\fB-f\fR`, "-?")
  long = each("--file", `\fB--file\fR`, `\fI--file\fR`, "--[no-]file")
  (open, close) = each((" [ ", " ]"), (" [", "]"), ("  [\\\n", " ]"))
  rest = each("", " arg", "=X", " [=arg(=1)] (=1)", ", -g Y", " arg: Text", " is like -b", " [--x]")
  comma = open.replace("[", "").replace_first(" ", ", ")
  expect parse(typeset("{short}{open}{long}{close}{rest}"))
    == parse(typeset("{short}{comma}{long}{rest}"))
}

test "any other option in brackets is neither a spelling nor part of an argument" {
  other = each("[-g]", "[-file]", "[---file]", "[--file=X]", "[--file X]", "[--a|--b]", "(--file)")
  expect read("-f {other} arg") == "-f arg"
  expect read("-ff [--file] arg") == "-ff arg"
  expect read("-f arg [--file]") == "-f arg"
  expect read("-a, -f [--file] arg") == "-a; -f arg"
  expect read("-v|--verbose [-v|--verbose]") == "-v; --verbose"
  expect read("-a(--all), [--every]") == "-a"
  expect read(`--nice [\fI-n\fR]`) == "--nice [-n]"
}

test "no other way of typing an option gets into its argument, whatever sets it off" {
  (own, usage) = each(
    ("-a", "-a"),
    (`-a \fIX\fR`, "-a X"),
    (`-a\fIx\fR`, "-ax"),
    ("--all=<x>", "--all=<x>"),
    ("--all[=X]", "--all[=X]"),
    ("-a \{x, y}", "-a \{x, y}"),
  )
  separator = each(", ", "; ", " | ", " / ", " or ", ", or ", " atau ", " and ")
  other =
    each("+a", `+a \fIX\fR`, `\(enall`, `\(emall=X`, `"--all"`, "'-b'", "[--all]", "-$x", "--")
  expect read("{own}{separator}{other}") == usage
  expect read("{own}{separator}{other}, -z") == "{usage}; -z"
}

test "what's set off right after a name isn't its argument" {
  expect read(each("-h, help", "-h|help", "-h | help", "-h or help", "-h/+h", "-h or")) == "-h"
  expect read(`-h \fIX\fR or`) == "-h X"
  expect read(each("-1..-9", "-1...-9")) == "-1"
  expect read("--at=, at") == "--at=…"
}

test "a separator that's typed stays in the argument" {
  expect read(`-Wl,\fIoption\fR, -perm /mode, -n N|+N`) == "-Wl,option; -perm /mode; -n N|+N"
  expect read(`--copy \fIfrom to\fR, --ret=or, -p +int`) == "--copy from to; --ret=or; -p +int"
}

test "an optional argument ends at its bracket, and a quoted one at its quote" {
  expect read("--reflog[=<n>[,<base>]] [<ref>]") == "--reflog[=<n>[,<base>]]"
  expect read(`-H "Name: value"`) == `-H "Name: value"`
}

test "what follows an argument or is inside it doesn't change how it's typed" {
  name = each("WHEN", `\fIname: value\fR`, `"Name: value"`, "'a - b'", "<a: b>", `\fIa - b\fR`)
  (start, end, joint, is_optional, operand) = each(
    (" ", "", Joint.separate, false, ""),
    ("=", "", Joint.equals, false, ""),
    ("[=", "]", Joint.equals, true, each("", " FILE", " [<ref>]", " usage")),
  )
  after = each("", ", -b", ": Text", ` \- Don't "mix" them`)
  tag = parse(typeset("--a{start}{name}{end}{operand}{after}")) else panic("it's a tag")
  expect tag.spellings[0].argument is some(argument)
    and text_of(argument.written) == text_of(typeset(name))
    and (argument.joint, argument.is_optional) == (joint, is_optional)
  expect tag.spellings.size == if after == ", -b" { 2 } else { 1 }
  expect tag.has_colon == (after is not "" | ", -b")
}

table Item | source: Str | text: Str {
  word     | "a1"        | "a1"
  plus     | "+a2"       | "+a2"
  minus    | "-a3"       | "-a3"
  number   | "-1"        | "-1"
  bold     | `\fB-b\fR`  | "-b"
  italic   | `\fI-c\fR`  | "-c"
  form     | `-\fIN\fR`  | "-N"
  angled   | "-<n>"      | "-<n>"
  fraction | "-.5"       | "-.5"
  dots     | "..."       | "..."
}

test "a list of values stays whole once it has a comma or a bar of its own" (
  items: List<(Bool, Item)>,
) {
  start = each("--k=x,y", "-k x|y", "--k=-1|0", "-Wl,x", `-k\fIx\fR,y`)
  (after, others) = each(("", ""), (", -o", "; -o"), (" |-o", "; -o"), (",--out", "; --out"))
  var source = copy start, usage = text_of(typeset(start))
  for (has_bar, item) in items {
    source.add("{if has_bar { "|" } else { "," }}{item.source}")
    usage.add("{if has_bar { "|" } else { "," }}{item.text}")
  }

  expect read("-a, {source}{after}") == "-a; {usage}{others}"
}

test "a comma or a bar that isn't the argument's own leaves the next spelling alone" {
  before = each(
    "--out=FILE",
    "--level=0",
    "-Wl",
    "-a,-b",
    "-a X,-b Y",
    "--configure package...|-a",
    "-h, help",
    "-h|help",
    "-a X,",
    "-a x,y (old)",
    "-a x,y [--all]",
    "-a x,y, +a",
    `-a x,-\fIN\fR`,
    "-a \{x,y}",
  )
  expect read("{before}{each(",", "|")}-o FILE") == "{read(before)}; -o FILE"
}

test "a word that's wholly in italics is the argument of a bold spelling before it" {
  (name, usage) = each(
    (`\fB-P`, "-P"),
    (`-\fBP`, "-P"),
    (`\fB-a, --pass`, "-a; --pass"),
    (`\fB-a\fR [ \fB--pass\fR ]`, "-a; --pass"),
  )
  word = each("-option", "--option", "-1", "-a=b", "-a|-b", "-a...")
  (after, others) =
    each(("", ""), (`\fR, -o`, "; -o"), (`,\fB--out`, "; --out"), (`\fR|--out`, "; --out"))
  expect read("{name}{each(` \fI`, `\fI `)}{word}{after}") == "{usage} {word}{others}"
}

test "in other fonts, or after more than a space, it's another spelling" {
  label =
    each(`-P \fI-o`, `\fI-P -o`, `\fB-P -o`, `\fB-P\fR -o`, `\fB-P\fR, \fI-o`, `\fB-P\fR or \fI-o`)
  expect read(label) == "-P; -o"
  expect read(`\fB-P\fR \fI-o\fR=X`) == "-P; -o=X"
  expect read(`\fB-P\fR \fIX -o`) == "-P X; -o"
}
