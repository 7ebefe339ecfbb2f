import ./helpers { options_in, rows_of }

test "a negation has a row of its own, and doesn't get the argument" {
  expect rows_of("-s, --sign=KEY, --no-sign") == "-s KEY, --sign=KEY; --no-sign"
  expect rows_of("-v, --verify, -n, --no-verify") == "-v, --verify; -n, --no-verify"
  expect rows_of("--[no-]color") == "--color; --no-color"
  expect rows_of("-n, --[no-]verify") == "-n, --no-verify; --verify"
  expect rows_of("-n, --[no-]numbered") == "-n, --numbered; --no-numbered"
  expect rows_of("-n, --no-clobber") == "-n, --no-clobber"
}

test "the second of two opposites isn't given the first's description" {
  expect options_in(".TP\n--[no-]color\nUse color.").map(option => option.description)
    == ["Use color.", "The opposite of --color."]
}

test "the first of two opposites has the description, whatever arguments they share" {
  short = each("", "-x, ", "-x A, ", "-x, -y, ")
  argument = each("", "=A", "[=A]")
  (first, second) = each(("--", "--no-"), ("--no-", "--"))
  longs = each("#tag{argument}", "#label{argument}, #tag{argument}")
  label = "{short}{longs.replace("#", first)}, {longs.replace("#", second)}"
  expect options_in(".TP\n{label}\nText.").map(option => option.description)
    == ["Text.", "The opposite of {first}tag."]
}

test "a short spelling isn't listed with its opposite" {
  expect rows_of("--edit, -e, --no-edit") == "--edit, -e; --no-edit"
  expect rows_of("--stat, -n, --no-stat") == "--stat; -n, --no-stat"
  expect rows_of("-n, --dry-run, --no-dry-run") == "-n, --dry-run; --no-dry-run"
}

test "two opposites keep their own short spellings, in any order and style" {
  (short, long) = each(("-e", "--edit"), ("-x", "--edit"), ("-n", "--dry-run"))
  is_short_first = each(true, false)
  on: List<Text> = if is_short_first { [short, long] } else { [long, short] }
  negation = long.replace("--", "--no-")
  off: List<Text> = if is_short_first { ["-E", negation] } else { [negation, "-E"] }
  (first, second) = each((on, off), (off, on))
  between = each(", ", "\n.TQ\n")
  label = [first, second].map(pair => pair.join(between)).join(each(between, "\n.TQ\n"))
  expect rows_of(label) == "{first.join(", ")}; {second.join(", ")}"
  expect options_in(".TP\n{label}\nText.")[1].description
    == "The opposite of {if first == on { long } else { negation }}."
}

test "beside a bracketed no, only an n that can't be an initial is the negation" {
  expect rows_of("--[no-]color, -c") == "--color, -c; --no-color"
  expect rows_of("--[no-]verify, -n") == "--verify; --no-verify, -n"
  expect rows_of("--[no-]numbered, -n") == "--numbered, -n; --no-numbered"
  expect rows_of("-n, --mode [none|all]") == "-n, --mode [none|all]"
  expect rows_of("-n, --ask [no]") == "-n, --ask [no]"
}
