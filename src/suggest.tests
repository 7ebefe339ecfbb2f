import shlex
import ./budget { TooManyFindings }
import ./glyphs { Quote }
import ./helpers { typeset }
import ./manual
import ./spellings { Argument, Joint }

const nilai: [u8] = embed "../examples/nilai.1"

fn suggested(line: Str, page: [u8]) -> Text { for_line(line, manual.read(page).options).join(" ") }
fn for_nilai(line: Str) -> Text { suggested(line, nilai) }

test for_nilai {
  "nilai --"                    => "--diam --kelas= --urut= --warna --warna="
  "nilai -qu "                  => "absen nama nilai"
  "nilai -k -- --urut=n"        => "--urut=nama --urut=nilai"
  "nilai --warna "              => ""
  `nilai -k '7 -- A' --urut "n` => "nama nilai"
  "nilai -"                     => "--diam --kelas= --urut= --warna --warna= -k -q -u -v"
  "nilai --urut"                => "--urut="
  "nilai --urut="               => "--urut=absen --urut=nama --urut=nilai"
  "nilai --kelas="              => ""
  "nilai --warna=s"             => "--warna=selalu"
  "nilai -un"                   => ""
  "nilai -u N"                  => ""
  "nilai -u -"                  => ""
  "nilai -k -u "                => ""
  "nilai -ku "                  => ""
  "nilai -uu "                  => ""
  "nilai -Vu "                  => ""
  "nilai -- -"                  => ""
  "nilai -- -u "                => ""
  "nilai - --d"                 => "--diam"
  "nilai --rahasia"             => ""
  "nilai "                      => ""
  "--"                          => ""
  "-u "                         => ""
  "-- --d"                      => "--diam"
}

const repeats = `
  .TH X 1
  .SH OPTIONS
  .TP
  \fB\-\-time\fR
  Show the time.
  .TP
  \fB\-\-time\fR={atime|ctime}
  Show that time.
  .TP
  \fB\-\-time\-style\fR=\fISTYLE\fR
  Show times in this style.
  .TP
  \fB\-\-Timer\fR
  Start a timer.
  .TP
  \fB\-O\fR\fILEVEL\fR
  Optimize.
  \fILEVEL\fR is one of \fBsize\fR, \fBspeed\fR or \fBnone\fR.
  .TP
  \fB\-Ofast\fR
  Optimize for all it is worth.
  `

fn for_repeats(line: Str) -> Text { suggested(line, repeats) }

test for_repeats {
  "x --time --ti" => "--time --time-style= --time="
  "x -O"          => "-O -Ofast -Onone -Osize -Ospeed"
  "x -Os"         => "-Osize -Ospeed"
  "x -O "         => ""
  "x --time "     => ""
  "x --time=a"    => "--time=atime"
}

const colons = `
  .TH X 1
  .SH OPTIONS
  .TP
  \fB\-Xshare:\fR\fImode\fR
  Set the sharing mode.
  \fImode\fR is one of \fBauto\fR, \fBon\fR or \fBoff\fR.
  .TP
  \fB\-Xlog\fR[:\fIwhat\fR]
  Write a log.
  `

fn for_colons(line: Str) -> Text { suggested(line, colons) }

test for_colons {
  "x -X"        => "-Xlog -Xlog: -Xshare:"
  "x -Xshare"   => "-Xshare:"
  "x -Xshare:"  => "-Xshare:auto -Xshare:off -Xshare:on"
  "x -Xshare:a" => "-Xshare:auto"
  "x -Xshare:o" => "-Xshare:off -Xshare:on"
  "x -Xsharea"  => ""
  "x -Xshare="  => ""
  "x -Xshare "  => ""
  "x -Xlog:"    => ""
}

test "an optional argument is the next word only if that has no hyphen" {
  page = ".SH OPTIONS\n.IP \"-é [on|off]\"\nx\n.IP -?\nx"
  expect suggested("x -?é o", page) == "off on"
  expect suggested("x -é -", page) == "-? -é"
  expect suggested("x -é -- -", page) == ""
}

test "a long spelling isn't repeated without end" {
  name = "--{"n".repeat(20_000)}"
  page = ".SH OPTIONS\n.TP\n{name}=\{{List.filled_by(1000, at => "v{at}").join("|")}}\nx"
  expect suggested("x {name}=v999", page) == "{name}=v999"
  expect suggested("x {name}=", page) fails TooManyFindings {}
}

// The rest compares the code with a slow model, which follows the rules under Suggestions in
// NOTES.md one by one. Its names and values are few, and start with one another, so that the rules
// often meet.
table Name | text: Str {
  a        | "-a"
  b        | "-b"
  ab       | "-ab"
  long     | "--a"
  capital  | "--A"
}

table Value | text: Str {
  b         | "b"
  bc        | "bc"
  capital   | "B"
  negative  | "-1"
}

// `has_colon` says whether the argument's name starts with one.
data Entry { name: Name, joint: Joint?, is_optional: Bool, has_colon: Bool = false }
data Row { entries: List<Entry>, values: List<Value> }

const typed_words: List<Text> = [
  "", "-", "--", "-a", "-b", "-ab", "-ba", "-aa", "-bba", "-ca", "-abb", "-a=", "-a=b", "--a",
  "--A", "--a=", "--a=b", "--ab", "b", "-1", "-a:", "-a:b", "--a:",
]

fn option_of(row: Row) -> Option {
  Option {
    spellings: row.entries.map(entry => Spelling {
      name: Quote { text: entry.name.text, line: 1 },
      argument: entry.joint.map(joint => {
        written = Frozen.of(typeset(if entry.has_colon { ":x" } else { "" }))
        Argument { written, line: 1, joint, is_optional: entry.is_optional }
      }),
    }),
    description: "",
    choices: row.values.map(value => Quote { text: value.text, line: 1 }),
  }
}

fn entries_for(word: Str, rows: [Row]) -> List<Entry> {
  rows.flat_map(row => row.entries).filter(entry => entry.name.text == word)
}

fn model_is_argument(before: Str, word: Str, rows: [Row]) -> Bool {
  entries = entries_for(before, rows)
  if entries.is_empty() { return false }
  entries.all(entry => entry.joint is some(:separate | :equals) and not entry.is_optional)
    or (entries.any(entry => entry.joint == :separate) and not word.starts_with("-"))
}

fn model_acts_as(word: Str, rows: [Row]) -> Text {
  if not entries_for(word, rows).is_empty() or word.size < 3 or word[0] != '-' { return word }
  for at in 1..word.size {
    entries = entries_for("-{word[at..at + 1]}", rows)
    if entries.is_empty() { return word }
    if at < word.size - 1 and entries.any(entry => entry.joint is not none) { return word }
  }

  "-{word[word.size - 1..]}"
}

fn model_choices(name: Str, rows: [Row]) -> List<Text> {
  rows
    .filter(row => entries_for(name, [row]).any(entry => entry.joint is not none))
    .flat_map(row => row.values.map(value => "{value.text}"))
}

// `typed` is the words after the command.
fn model(typed: [Text], rows: [Row]) -> List<Text> {
  if typed is [word] { return model_for_option(word, rows) }
  if typed[0] == "--" { return [] }
  name = model_acts_as(typed[0], rows)
  if not model_is_argument(name, typed[1], rows) { return model(typed[1..], rows) }
  if typed.size > 2 { return model(typed[2..], rows) }
  model_choices(name, rows).filter(choice => choice.starts_with(typed[1]))
}

fn model_for_option(word: Str, rows: [Row]) -> List<Text> {
  if not word.starts_with("-") { return [] }
  var found = List<Text>()
  for entry in rows.flat_map(row => row.entries) {
    name = entry.name.text
    var lead = "{name}"
    if entry.joint == :equals { lead.add("=") }
    if entry.joint == :attached and entry.has_colon { lead.add(":") }
    if name.starts_with(word) {
      found.push(lead)
      if entry.is_optional { found.push(name) }
    }

    if entry.joint is some(:equals | :attached) and word.starts_with(lead) {
      joined = model_choices(name, rows).map(choice => "{lead}{choice}")
      found.append(joined.filter(each => each.starts_with(word)))
    }
  }

  found
}

type Rows = List<Row> where it.size <= 4
type Picks = List<u8> where it.size <= 3

test "the suggestions are the model's, for any last word" (rows: Rows, picks: Picks) {
  table = rows.map(row => option_of(row))
  earlier = picks.map(pick => typed_words[Int(pick) % typed_words.size])
  for last in typed_words {
    typed = earlier + [last]
    expect for_line("x {shlex.join(typed)}", table) == Set.of(model(typed, rows)).keys().sorted()
  }
}

test "the suggestions are the model's after each word, however two rows give -a an argument" {
  ways = [none, some(Joint.separate), some(Joint.equals), some(Joint.attached)].flat_map(joint => {
    [false, true].flat_map(has_colon => {
      [false, true].map(is_optional => Entry { name: :a, joint, is_optional, has_colon })
    })
  })

  first = each(ways)
  second = each(ways)
  rows = [
    Row { entries: [first], values: [:b, :negative] },
    Row { entries: [second, Entry { name: :b, joint: none, is_optional: false }], values: [:bc] },
  ]
  table = rows.map(row => option_of(row))
  for before in typed_words {
    for last in ["", "-", "b", "-a", "-a=", "-a:"] {
      expect for_line("x '{before}' {last}", table)
        == Set.of(model([before, last], rows)).keys().sorted()
    }
  }
}
