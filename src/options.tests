import ./glyphs { text_of }
import ./helpers { blocks_of }
import ./values

fn options_in(page: Str) -> List<Option> {
  var budget = Budget.new()
  infer(blocks_of(page), edit budget)
}

fn rows(label: Str) -> Text {
  options_in(".TP\n{label}\nText.")
    .map(option => {
      option.spellings.map(spelling => spelling.usage()).join(", ")
    })
    .join("; ")
}

test "an argument that's written once applies to each spelling" {
  expect rows("-o, --output=FILE") == "-o FILE, --output=FILE"
  expect rows("-o FILE, --output") == "-o FILE, --output FILE"
  expect rows("-o, --out, --output=FILE") == "-o FILE, --out=FILE, --output=FILE"
}

test "but not if it's optional, or the label shows the option without it" {
  expect rows("-F, --classify[=WHEN]") == "-F, --classify[=WHEN]"
  expect rows("-c, --check, --check=MODE") == "-c, --check, --check=MODE"
}

test "a short spelling takes an argument that has no name, and only from its own row" {
  expect rows("-S, --since=, -U, --until=") == "-S …, --since=…, -U …, --until=…"
  expect rows("--tag=A, --no-tag=B, -n, --label=C") == "--tag=A, --label=C; --no-tag=B, -n B"
}

test "a negation has a row of its own, and doesn't get the argument" {
  expect rows("-s, --sign=KEY, --no-sign") == "-s KEY, --sign=KEY; --no-sign"
  expect rows("-v, --verify, -n, --no-verify") == "-v, --verify; -n, --no-verify"
  expect rows("--[no-]color") == "--color; --no-color"
  expect rows("-n, --[no-]verify") == "-n, --no-verify; --verify"
  expect rows("-n, --[no-]numbered") == "-n, --numbered; --no-numbered"
  expect rows("-n, --no-clobber") == "-n, --no-clobber"
}

test "the second of two opposites isn't given the first's description" {
  expect options_in(".TP\n--[no-]color\nUse color.").map(option => option.description)
    == ["Use color.", "The opposite of --color."]
}

test "the first of two opposites has the description, whatever arguments they share" {
  short = each("", "-x, ", "-x A, ", "-x, -y, ")
  argument = each("", "=A", "[=A]")
  (first, second) = each(("--", "--no-"), ("--no-", "--"))
  longs = each("#tag{argument}", "#label{argument}, #tag{argument}")
  label = "{short}{longs.replace("#", first)}, {longs.replace("#", second)}"
  expect options_in(".TP\n{label}\nText.").map(option => option.description)
    == ["Text.", "The opposite of {first}tag."]
}

test "the description is the first sentence" {
  expect options_in(".TP\n-a\nShow all,  e.g. dot\nfiles.  Slow.")[0].description
    == "Show all, e.g. dot files."
}

test "only an option with an argument has choices, each with its own line" {
  list = "Pick.\n.RS\n.IP a\nx\n.IP b\ny\n.IP a\nz"
  expect options_in(".IP -m=M\n{list}")[0].choices
    == [Quote { text: "a", line: 4 }, Quote { text: "b", line: 6 }]
  expect options_in(".IP -m\n{list}")[0].choices == []
  expect options_in(".IP -m=COMMAND\n{list}")[0].choices == []
}

test "a nested list adds to a sentence's choices only if they overlap" {
  start = ".IP -m=M\nOne of a or b.\n.RS\n.IP c\nx\n.IP"
  expect options_in("{start} b")[0].choices.map(choice => choice.text) == ["a", "b", "c"]
  expect options_in("{start} d")[0].choices.map(choice => choice.text) == ["a", "b"]
}

test "a value that's written out is a choice, and isn't the short spelling's argument" {
  found = options_in(".IP --style=\\fIWORD\nx\n.IP \"-p, --style=\\fIslash\"\ny")
  expect found[1].spellings.map(spelling => spelling.usage()) == ["-p", "--style=slash"]
  expect found.map(option => option.choices) == [[], [Quote { text: "slash", line: 3 }]]
  expect rows("-C, --check=quiet, --check=silent") == "-C, --check=quiet, --check=silent"
  expect options_in(".IP -march=\\fIarch\nx\n.IP -march=\\fIcpu\ny").all(each => each.choices == [])
  expect rows("-e, --expression=script") == "-e script, --expression=script"
}

fn stated(description: Str) -> (Text, Int?) {
  spelling = options_in(".IP -a\n{description}")[0].spellings[0]
  (spelling.usage(), spelling.argument?.line)
}

test "a description may say that there's an argument" {
  expect stated("Ask.\nTakes a boolean\nargument.") == ("-a …", 4)
  expect stated("Opsi ini memerlukan argumen.") == ("-a …", 2)
  expect stated("This option takes an optional argument.") == ("-a […]", 2)
  denial = each("Takes no argument.", "It never takes an argument.", "Tidak memerlukan argumen.")
  expect stated(denial) == ("-a", none)
}

// A spelling in a made-up label, where each # becomes its position. `lends` is the name that a
// short spelling may take from it.
table Part | source: Str        | is_long: Bool | lends: Str? {
  bare     | "-a"               | false         | none
  own      | `-b \fIOWN#\fR`    | false         | none
  maybe    | `-c[\fIOWN#\fR]`   | false         | none
  equals   | `--k#=\fIA#\fR`    | true          | "A#"
  spaced   | `--k# \fIA#\fR`    | true          | "A#"
  single   | `-kk# \fIA#\fR`    | true          | "A#"
  unnamed  | "--k#="            | true          | ""
  value    | `--style=\fBv#\fR` | true          | none
}

test "a bare short spelling takes the next long one's argument if all the long ones need one" (
  before: List<Part>,
  after: List<Part>,
  needs_none: u8?,
) {
  // There's always a long spelling. Each spelling is on a line of its own, from line 2 on.
  parts = before + [Part.bare, :equals] + after
  var sources = List<Text>()
  for at, part in parts { sources.push(part.source.replace("#", "{at}")) }
  if needs_none is some(pick) {
    sources.push("--last=X")
    sources.push(["--other", "--other[=X]", "--no-last"][pick % 3])
  }

  found = options_in(".TP\n{sources.join(", \\\n")}\nText.\n.TP\n--style=WORD\nText.")[0].spellings
  for at, part in parts {
    argument = found[at].argument
    if part != :bare {
      expect argument?.line == at + 2
      continue
    }

    next = parts[at..].find_where(each => each.is_long).map(offset => at + offset)
    lender = next else parts.find_last_where(each => each.is_long) else panic("there's a long one")
    if needs_none is none and parts[lender].lends is some(name) {
      expect argument is some(taken)
        and text_of(taken.written) == name.replace("#", "{lender}")
        and taken.line == lender + 2
        and taken.joint == :separate
        and not taken.is_optional
    } else {
      expect argument is none
    }
  }
}

test "a short spelling isn't listed with its opposite" {
  expect rows("--edit, -e, --no-edit") == "--edit, -e; --no-edit"
  expect rows("--stat, -n, --no-stat") == "--stat; -n, --no-stat"
  expect rows("-n, --dry-run, --no-dry-run") == "-n, --dry-run; --no-dry-run"
}

test "two opposites keep their own short spellings, in any order and style" {
  (short, long) = each(("-e", "--edit"), ("-x", "--edit"), ("-n", "--dry-run"))
  is_short_first = each(true, false)
  on: List<Text> = if is_short_first { [short, long] } else { [long, short] }
  negation = long.replace("--", "--no-")
  off: List<Text> = if is_short_first { ["-E", negation] } else { [negation, "-E"] }
  (first, second) = each((on, off), (off, on))
  between = each(", ", "\n.TQ\n")
  label = [first, second].map(pair => pair.join(between)).join(each(between, "\n.TQ\n"))
  expect rows(label) == "{first.join(", ")}; {second.join(", ")}"
  expect options_in(".TP\n{label}\nText.")[1].description
    == "The opposite of {if first == on { long } else { negation }}."
}

test "beside a bracketed no, only an n that can't be an initial is the negation" {
  expect rows("--[no-]color, -c") == "--color, -c; --no-color"
  expect rows("--[no-]verify, -n") == "--verify; --no-verify, -n"
  expect rows("--[no-]numbered, -n") == "--numbered, -n; --no-numbered"
  expect rows("-n, --mode [none|all]") == "-n, --mode [none|all]"
  expect rows("-n, --ask [no]") == "-n, --ask [no]"
}

test "a description that only speaks of an argument doesn't give the option one" {
  expect stated("Takes a snapshot of each argument.") == ("-a", none)
  expect stated("Menerima semua argumen apa adanya.") == ("-a", none)
}

test "an argument is stated only where it's what the verb takes" {
  verb = each("Takes a", "This option requires a", "Expects a")
  noun = each(
    "",
    "boolean ",
    "single boolean ",
    "\\fBfile\\fR name ",
    "comma-separated list as its ",
    "list of names as its ",
  )
  expect stated("{verb} {noun}argument.") == ("-a …", 2)
  aside = each("of each", "per", "if the", "before any", "from its first", "and ignores the")
  expect stated("{verb} lock {aside} argument.") == ("-a", none)
  expect stated("{verb} lock, whatever the argument.") == ("-a", none)
}

test "so it is in Indonesian" {
  verb = each("Memerlukan", "Opsi ini menerima", "Membutuhkan")
  expect stated("{verb} {each("", "satu ", "sebuah ", "nama berkas sebagai ")}argumen.")
    == ("-a …", 2)
  aside = each("semua", "terminal jika", "satu kunci untuk setiap", "masukan dari", "akar dan")
  expect stated("{verb} {aside} argumen itu.") == ("-a", none)
}

test "a short spelling keeps its argument if two subcommands give that different names" {
  found = options_in(".TP\n-o, --output=\\fIimage\nx\n.TP\n-o, --output=\\fIarchive\ny")
  expect found.map(option => option.spellings[0].usage()) == ["-o image", "-o archive"]
}

test "a short spelling stands for a written-out value only if it has no other" (
  labels: List<(u8, u8)>,
  is_italic: Bool,
) {
  drawn = labels.map(((short, word)) => (["-a", "-b", "-c"][short % 3], "v{word % 3}"))
  font = if is_italic { `\fI` } else { "" }
  page = drawn.map(((short, word)) => ".TP\n{short}, --style={font}{word}\nText.\n").join("")
  found = options_in(page + ".TP\n--style=WORD\nText.")
  for at, (short, word) in drawn {
    has_other = drawn.any(other => other.0 == short and other.1 != word)
    expect found[at].spellings[0].usage() == if has_other { "{short} {word}" } else { short }
    expect found[at].choices.size == if has_other { 0 } else { 1 }
  }
}

// A label in a made-up stack, with its spellings as it shows them. `lends` is the name that a lone
// short spelling may take from it.
table Label | source: Str          | usage: Str     | lends: Str? {
  bare      | "-a"                 | "-a"           | none
  own       | `-b \fIOWN\fR`       | "-b OWN"       | none
  shorts    | "-c, -d"             | "-c, -d"       | none
  flag      | "--flag"             | "--flag"       | none
  equals    | `--e=\fIE\fR`        | "--e=E"        | "E"
  spaced    | `--s \fIS\fR`        | "--s S"        | "S"
  unnamed   | "--u="               | "--u=…"        | "…"
  maybe     | `--m[=\fIM\fR]`      | "--m[=M]"      | none
  single    | `-one \fIO\fR`       | "-one O"       | none
  triple    | `---three=\fIT\fR`   | "---three=T"   | none
  longs     | "--k=K, --l=L"       | "--k=K, --l=L" | none
  value     | `--style=\fBbold\fR` | "--style=bold" | none
  italic    | `--style=\fIlean\fR` | "--style=lean" | none
}

test "only a stack of a lone short spelling and a lone long one shares an argument" {
  stack = [each(Label.all), each(Label.all)] + each(List<Label>(), [Label.bare], [Label.equals])
  (start, between, end) =
    each((".TP\n", "\n.TQ\n", "\nText."), (".PP\n", "\n.br\n", "\n.RS\nText.\n.RE"))
  labels = stack.map(label => label.source).join(between)
  found = options_in("{start}{labels}{end}\n.TP\n--style=WORD\nText.")[0].spellings
  var usages = stack.map(label => copy label.usage)
  for short, long in [1, 0] {
    if stack.size == 2 and stack[short] == :bare and stack[long].lends is some(name) {
      usages[short] = "-a {name}"
      expect found[short].argument?.line == 2 * long + 2
    }
  }

  expect found.map(spelling => spelling.usage()).join(", ") == usages.join(", ")
}

test "such a stack tells a name from a written-out value as one label does" (
  pairs: List<(u8, u8, Bool)>,
  is_italic: Bool,
) {
  font = if is_italic { `\fI` } else { "" }
  labels = pairs.map(((short, word, is_short_first)) => {
    pair: List<Text> = [["-a", "-b", "-c"][short % 3], "--style={font}v{word % 3}\\fR"]
    if is_short_first { pair } else { pair.reversed() }
  })

  // The spellings are on the same lines in both pages.
  pages = ["\n.TQ\n", ", \\\n\\\n"].map(between => {
    labels.map(pair => ".TP\n{pair.join(between)}\nText.\n").join("") + ".TP\n--style=WORD\nText."
  })

  expect options_in(pages[0]) == options_in(pages[1])
}

test "an option reads the same whichever of its alternatives is given as the default" {
  listed =
    each("no|yes|auto", "no | yes|auto", "<no|yes|auto>", "\{no, yes, auto}", "(no|yes|auto)")
  (start, end) = each(("=", ""), (" ", ""), (" [", "]"), ("=[", "]"), ("[=", "]"), (" N ", " FILE"))
  default = each(" [no]", " [yes]", `  [ \fIauto\fR ]`)
  (inner, outer) = if end == "]" { each((default, ""), ("", default)) } else { (default, "") }
  after = each("", ", -b")
  expect options_in(".TP\n--a{start}{listed}{inner}{end}{outer}{after}\nText.")
    == options_in(".TP\n--a{start}{listed}{end}{after}\nText.")
}

test "other brackets after an argument are part of it" {
  label = each("no|yes [auto]", "no|yes [Yes]", "no|yes[yes]", "no|yes [no|yes]", "FILE [FILE]")
  expect rows("--a {label}") == "--a {label}"
}

// Returns each row's spellings and choices, with the word put back as a #.
fn read_with(word: Str, page: Str) -> List<Text> {
  options_in(page.replace("#", word)).map(option => {
    usages = option.spellings.map(spelling => spelling.usage())
    (usages + option.choices.map(choice => choice.text)).join(" ").replace(word, "#")
  })
}

test "a small word that nothing marks reads the same in a label, whatever it means" {
  word = each(values.placeholders)
  font = each(`\fR`, `\fB`)
  argument = each("=#", " #", "[=#]", "=#|b", "=\\fIa{font}|#", "=\{#,b}", "=(a|#)", "='#'|'b'")
  below = each("", "\n.TP\n-t, --k=other\nText.", "\n.RS\n.IP p\nOne.\n.IP q\nTwo.\n.RE")
  page = ".TP\n{font}-n, --k{argument}\nText.{below}"
  expect read_with(word, page) == read_with("tanggal", page)
}

test "in italics, capitals or angle brackets, a word such as file is still a placeholder" {
  word = each(`\fIfile\fR`, "FILE", "File")
  expect options_in(".TP\n--k=auto|{each(word, "<file>")}\nText.")[0].choices.size == 1
  expect options_in(".TP\n--k=<auto|file>\nText.")[0].choices == []
  expect options_in(".TP\n--k={word}\nText.\n.RS\n.IP p\nOne.\n.IP q\nTwo.")[0].choices == []
  expect options_in(".TP\n-n, --k={word}\nText.\n.TP\n--k=other\nText.")[0].spellings[0].argument
    is not none
}
