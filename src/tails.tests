import ./glyphs { text_of }
import ./helpers { read_label, typeset }

test "a form such as -NUM that's set off is neither a spelling nor part of an argument" {
  expect read_label(`\fB-C\fI NUM\fR, \fB-\fINUM\fR, \fB--context=\fINUM`)
    == "-C NUM; --context=NUM"
  expect read_label(`\fB-s\fP, \fB--signal\fP, \fB-\fISIGNAL\fP`) == "-s; --signal"
  expect read_label(`-z\fIn\fP or --window=\fIn\fP or -\fIn\fP`) == "-zn; --window=n"
}

test "a form such as -NUM is the argument after only a space, or in brackets" {
  expect read_label(`-perm -\fImode\fR`) == "-perm -mode"
  expect read_label(`-t {\fIN\fR, -\fIN\fR}, -d \fIstart\fR-\fIend`) == "-t \{N, -N}; -d start-end"
}

test "what's around a form reads as it would with no form" {
  expect read_label(`-a, -\fIN\fR \fIfile\fR`) == "-a file"
  expect read_label(`-a (old), -\fIN\fR, --all`) == "-a; --all"
  expect read_label(`-a, -\fIN\fR (old), --all`) == "-a; --all"
  expect read_label(`-a, -\fIN\fR: keep, or -\fIN\fR`) == "-a // keep, or -N"
  expect read_label(`-a, -\fIN\fR is like -b or -\fIM\fR`) == "-a // is like -b or -M"
  expect read_label(`-1 ... -\fIN\fR`) == "-1"
  expect read_label(`-\fIN\fR --lines=N`) == "--lines=N"
  expect read_label(`-\fIN\fR implies -x`) == "none"
}

test "an option in brackets is left out, unless it's the long name of a first, short one" {
  other = each("[-g]", "[-file]", "[---file]", "[--file=X]", "[--file X]", "[--a|--b]", "(--file)")
  expect read_label("-f {other} arg") == "-f arg"
  expect read_label("-ff [--file] arg") == "-ff arg"
  expect read_label("-f arg [--file]") == "-f arg"
  expect read_label("-a, -f [--file] arg") == "-a; -f arg"
  expect read_label("-v|--verbose [-v|--verbose]") == "-v; --verbose"
  expect read_label("-a(--all), [--every]") == "-a"
  expect read_label(`--nice [\fI-n\fR]`) == "--nice [-n]"
}

test "no other way of typing an option gets into its argument, whatever sets it off" {
  (own, usage) = each(
    ("-a", "-a"),
    (`-a \fIX\fR`, "-a X"),
    (`-a\fIx\fR`, "-ax"),
    ("--all=<x>", "--all=<x>"),
    ("--all[=X]", "--all[=X]"),
    ("-a \{x, y}", "-a \{x, y}"),
  )
  separator = each(", ", "; ", " | ", " / ", " or ", ", or ", " atau ", " and ")
  other =
    each("+a", `+a \fIX\fR`, `\(enall`, `\(emall=X`, `"--all"`, "'-b'", "[--all]", "-$x", "--")
  expect read_label("{own}{separator}{other}") == usage
  expect read_label("{own}{separator}{other}, -z") == "{usage}; -z"
}

test "what's set off right after a name isn't its argument" {
  expect read_label(each("-h, help", "-h|help", "-h | help", "-h or help", "-h/+h", "-h or"))
    == "-h"
  expect read_label(`-h \fIX\fR or`) == "-h X"
  expect read_label(each("-1..-9", "-1...-9")) == "-1"
  expect read_label("--at=, at") == "--at=…"
}

test "a separator that's typed stays in the argument" {
  expect read_label(`-Wl,\fIoption\fR, -perm /mode, -n N|+N`) == "-Wl,option; -perm /mode; -n N|+N"
  expect read_label(`--copy \fIfrom to\fR, --ret=or, -p +int`)
    == "--copy from to; --ret=or; -p +int"
}

table Item | source: Str | text: Str {
  word     | "a1"        | "a1"
  plus     | "+a2"       | "+a2"
  minus    | "-a3"       | "-a3"
  number   | "-1"        | "-1"
  bold     | `\fB-b\fR`  | "-b"
  italic   | `\fI-c\fR`  | "-c"
  form     | `-\fIN\fR`  | "-N"
  angled   | "-<n>"      | "-<n>"
  fraction | "-.5"       | "-.5"
  dots     | "..."       | "..."
}

test "a list of values stays whole once it has a comma or a bar of its own" (
  items: List<(Bool, Item)>,
) {
  start = each("--k=x,y", "-k x|y", "--k=-1|0", "-Wl,x", `-k\fIx\fR,y`)
  (after, others) = each(("", ""), (", -o", "; -o"), (" |-o", "; -o"), (",--out", "; --out"))
  var source = copy start, usage = text_of(typeset(start))
  for (has_bar, item) in items {
    source.add("{if has_bar { "|" } else { "," }}{item.source}")
    usage.add("{if has_bar { "|" } else { "," }}{item.text}")
  }

  expect read_label("-a, {source}{after}") == "-a; {usage}{others}"
}

test "a comma or a bar that isn't the argument's own leaves the next spelling alone" {
  before = each(
    "--out=FILE",
    "--level=0",
    "-Wl",
    "-a,-b",
    "-a X,-b Y",
    "--configure package...|-a",
    "-h, help",
    "-h|help",
    "-a X,",
    "-a x,y (old)",
    "-a x,y [--all]",
    "-a x,y, +a",
    `-a x,-\fIN\fR`,
    "-a \{x,y}",
  )
  expect read_label("{before}{each(",", "|")}-o FILE") == "{read_label(before)}; -o FILE"
}

test "a word that's wholly in italics is the argument of a bold spelling before it" {
  (name, usage) = each(
    (`\fB-P`, "-P"),
    (`-\fBP`, "-P"),
    (`\fB-a, --pass`, "-a; --pass"),
    (`\fB-a\fR [ \fB--pass\fR ]`, "-a; --pass"),
  )
  word = each("-option", "--option", "-1", "-a=b", "-a|-b", "-a...")
  (after, others) =
    each(("", ""), (`\fR, -o`, "; -o"), (`,\fB--out`, "; --out"), (`\fR|--out`, "; --out"))
  expect read_label("{name}{each(` \fI`, `\fI `)}{word}{after}") == "{usage} {word}{others}"
}

test "a hyphenated word is a spelling unless it's in italics right after a bold one" {
  label =
    each(`-P \fI-o`, `\fI-P -o`, `\fB-P -o`, `\fB-P\fR -o`, `\fB-P\fR, \fI-o`, `\fB-P\fR or \fI-o`)
  expect read_label(label) == "-P; -o"
  expect read_label(`\fB-P\fR \fI-o\fR=X`) == "-P; -o=X"
  expect read_label(`\fB-P\fR \fIX -o`) == "-P X; -o"
}
