import ./glyphs { text_of }
import ./helpers { options_in, rows_of }

test "an argument that's written once applies to each spelling" {
  expect rows_of("-o, --output=FILE") == "-o FILE, --output=FILE"
  expect rows_of("-o FILE, --output") == "-o FILE, --output FILE"
  expect rows_of("-o, --out, --output=FILE") == "-o FILE, --out=FILE, --output=FILE"
}

test "an argument isn't shared if it's optional, or the label shows the option without it" {
  expect rows_of("-F, --classify[=WHEN]") == "-F, --classify[=WHEN]"
  expect rows_of("-c, --check, --check=MODE") == "-c, --check, --check=MODE"
}

test "a short spelling takes an argument that has no name, and only from its own row" {
  expect rows_of("-S, --since=, -U, --until=") == "-S …, --since=…, -U …, --until=…"
  expect rows_of("--tag=A, --no-tag=B, -n, --label=C") == "--tag=A, --label=C; --no-tag=B, -n B"
}

// A spelling in a made-up label, where each # becomes its position. `lends` is the name that a
// short spelling may take from it.
table Part | source: Str        | is_long: Bool | lends: Str? {
  bare     | "-a"               | false         | none
  own      | `-b \fIOWN#\fR`    | false         | none
  maybe    | `-c[\fIOWN#\fR]`   | false         | none
  equals   | `--k#=\fIA#\fR`    | true          | "A#"
  spaced   | `--k# \fIA#\fR`    | true          | "A#"
  single   | `-kk# \fIA#\fR`    | true          | "A#"
  unnamed  | "--k#="            | true          | ""
  value    | `--style=\fBv#\fR` | true          | none
}

test "a bare short spelling takes the next long one's argument if all the long ones need one" (
  before: List<Part>,
  after: List<Part>,
  needs_none: u8?,
) {
  // There's always a long spelling. Each spelling is on a line of its own, from line 2 on.
  parts = before + [Part.bare, :equals] + after
  var sources = List<Text>()
  for at, part in parts { sources.push(part.source.replace("#", "{at}")) }
  if needs_none is some(pick) {
    sources.push("--last=X")
    sources.push(["--other", "--other[=X]", "--no-last"][pick % 3])
  }

  found = options_in(".TP\n{sources.join(", \\\n")}\nText.\n.TP\n--style=WORD\nText.")[0].spellings
  for at, part in parts {
    argument = found[at].argument
    if part != :bare {
      expect argument?.line == at + 2
      continue
    }

    next = parts[at..].find_where(each => each.is_long).map(offset => at + offset)
    lender = next else parts.find_last_where(each => each.is_long) else panic("there's a long one")
    if needs_none is none and parts[lender].lends is some(name) {
      expect argument is some(taken)
        and text_of(taken.written) == name.replace("#", "{lender}")
        and taken.line == lender + 2
        and taken.joint == :separate
        and not taken.is_optional
    } else {
      expect argument is none
    }
  }
}

// A label in a made-up stack, with its spellings as it shows them. `lends` is the name that a lone
// short spelling may take from it.
table Label | source: Str          | usage: Str     | lends: Str? {
  bare      | "-a"                 | "-a"           | none
  own       | `-b \fIOWN\fR`       | "-b OWN"       | none
  shorts    | "-c, -d"             | "-c, -d"       | none
  flag      | "--flag"             | "--flag"       | none
  equals    | `--e=\fIE\fR`        | "--e=E"        | "E"
  spaced    | `--s \fIS\fR`        | "--s S"        | "S"
  unnamed   | "--u="               | "--u=…"        | "…"
  maybe     | `--m[=\fIM\fR]`      | "--m[=M]"      | none
  single    | `-one \fIO\fR`       | "-one O"       | none
  triple    | `---three=\fIT\fR`   | "---three=T"   | none
  longs     | "--k=K, --l=L"       | "--k=K, --l=L" | none
  value     | `--style=\fBbold\fR` | "--style=bold" | none
  italic    | `--style=\fIlean\fR` | "--style=lean" | none
}

test "only a stack of a lone short spelling and a lone long one shares an argument" {
  stack = [each(Label.all), each(Label.all)] + each(List<Label>(), [Label.bare], [Label.equals])
  (start, between, end) =
    each((".TP\n", "\n.TQ\n", "\nText."), (".PP\n", "\n.br\n", "\n.RS\nText.\n.RE"))
  labels = stack.map(label => label.source).join(between)
  found = options_in("{start}{labels}{end}\n.TP\n--style=WORD\nText.")[0].spellings
  var usages = stack.map(label => copy label.usage)
  for short, long in [1, 0] {
    if stack.size == 2 and stack[short] == :bare and stack[long].lends is some(name) {
      usages[short] = "-a {name}"
      expect found[short].argument?.line == 2 * long + 2
    }
  }

  expect found.map(spelling => spelling.usage()).join(", ") == usages.join(", ")
}
