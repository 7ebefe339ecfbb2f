import ./helpers { blocks_of, options_in }

fn shown(found: [Quote]) -> Text { found.map(choice => choice.text).join(" ") }
fn listed(text: Str) -> Text { shown(in_description(blocks_of(text), "MODE")) }

test "a sentence may list the choices" {
  text = each(
    "Set it. MODE is fast, slow, or off.",
    "Use one of: fast, slow (the default), off",
    "It can be \\fBfast\\fR, \\fBslow\\fR or \\fBoff\\fR, as you like.",
    "It may be `fast', \"slow\", \\(lqoff\\(rq, or a number.",
    "Valid values are fast, slow and off.",
    "run in MODE instead: fast (-f), slow (-s), off",
    "MODE dapat berupa fast, slow, atau off.",
    "Nilai yang sah adalah fast, slow dan off.",
    "Pilih salah satu dari fast, slow atau off.",
  )
  expect listed(text) == "fast slow off"
}

test "examples, denials and ordinary prose list no choices" {
  text = each(
    "For example, MODE can be \\fBfast\\fR or \\fBslow\\fR.",
    "Misalnya, MODE dapat berupa fast atau slow.",
    "MODE must not be one of fast, slow.",
    "MODE is one or more names.",
    "By default, MODE is \\fBbinary\\fR, and \\fBgrep\\fR stops.",
    "MODE must be 9 or greater.",
    "At most MODE bytes of any property should be read or displayed.",
    "The unit can be \\fBk\\fR or \\fBm\\fR.",
    "Either \\fBindex\\fR or \\fBname\\fR must be set.",
    "The file is read and written.",
    "The output can be long or short.",
    "See one of ls(1), cp(1).",
    "It can be \\fB-a\\fR or \\fB-b\\fR.",
    "MODE is \\fINAME\\fR or \\fINUMBER\\fR.",
    "Pick.\n.RS\nThat can be \\fBa\\fR or \\fBb\\fR.",
  )
  expect listed(text) == ""
}

test "each choice is on its own line" {
  blocks = blocks_of("One of\n.BR a ,\n.BR b ,\nor \\fBc\\fR.")
  expect in_description(blocks, "X").map(choice => choice.line) == [2, 3, 4]
}

test "a paragraph may explain an argument for several options" {
  page = "The WHEN argument defaults to 'always' and can also be 'auto' or 'never'."
  expect for_shared_arguments(blocks_of(page)).get("WHEN") is some(found)
    and shown(found) == "always auto never"
}

test "a paragraph may be just the word The" {
  expect for_shared_arguments(blocks_of("The")).is_empty()
}

fn stated(description: Str) -> (Text, Int?) {
  spelling = options_in(".IP -a\n{description}")[0].spellings[0]
  (spelling.usage(), spelling.argument?.line)
}

test "a description may say that there's an argument" {
  expect stated("Ask.\nTakes a boolean\nargument.") == ("-a …", 4)
  expect stated("Opsi ini memerlukan argumen.") == ("-a …", 2)
  expect stated("This option takes an optional argument.") == ("-a […]", 2)
  denial = each("Takes no argument.", "It never takes an argument.", "Tidak memerlukan argumen.")
  expect stated(denial) == ("-a", none)
}

test "a description that only speaks of an argument doesn't give the option one" {
  expect stated("Takes a snapshot of each argument.") == ("-a", none)
  expect stated("Menerima semua argumen apa adanya.") == ("-a", none)
}

test "an argument is stated only where it's what the verb takes" {
  verb = each("Takes a", "This option requires a", "Expects a")
  noun = each(
    "",
    "boolean ",
    "single boolean ",
    "\\fBfile\\fR name ",
    "comma-separated list as its ",
    "list of names as its ",
  )
  expect stated("{verb} {noun}argument.") == ("-a …", 2)
  aside = each("of each", "per", "if the", "before any", "from its first", "and ignores the")
  expect stated("{verb} lock {aside} argument.") == ("-a", none)
  expect stated("{verb} lock, whatever the argument.") == ("-a", none)
}

test "in Indonesian, an argument is stated only where it's what the verb takes" {
  verb = each("Memerlukan", "Opsi ini menerima", "Membutuhkan")
  expect stated("{verb} {each("", "satu ", "sebuah ", "nama berkas sebagai ")}argumen.")
    == ("-a …", 2)
  aside = each("semua", "terminal jika", "satu kunci untuk setiap", "masukan dari", "akar dan")
  expect stated("{verb} {aside} argumen itu.") == ("-a", none)
}
