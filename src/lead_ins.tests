// What's a lead-in, how far its list goes, and what's left of a label that's also one.
import ./definitions
import ./glyphs { text_of }
import ./helpers { Listed, blocks_of, body_of, left_out_of, names_in }
import ./manual
import ./parts

test "what a lead-in introduces is dropped" {
  lead_in = each("For example:", "Do it. Here are examples:", "Misalnya:", "See also", "See ls(1):")
  introduced = each(
    ".RS\n.IP -a\nx\n.RE",
    ".IP -a\nx\n.IP -b\ny",
    ".PP\n-a\n.br\n-b\n.RS\nx\n.RE",
    ".IP \\(bu\n-a: x",
  )
  expect body_of(".SH A\n{lead_in}\n{introduced}\n.PP\nz\n.IP -c\nw") == "A; {lead_in}; z; -c; w"
}

test "an example doesn't take the next option with it" {
  expect body_of(".SH A\n.IP -a\nExample:\n.IP -b\nx") == "A; -a; Example:; -b; x"
  expect body_of(".SH A\nExample:\n.nf\nls\n.fi\n.IP -b\nx") == "A; Example:; ls; -b; x"
  expect body_of(".SH A\n.IP Example\n-a\n.IP -b\nx") == "A; Example; -b; x"
}

test "an example in an earlier sentence or an aside introduces nothing" {
  lead_in = each("Shorten them, for example. They are:", "These (for example in scripts) apply:")
  expect body_of(".SH A\n{lead_in}\n.IP -a\nx") == "A; {lead_in}; -a; x"
}

test "a numbered title in bold introduces an example" {
  expect body_of(".SH A\n.B Example 1. Listing\n.IP -a\nx\n.PP\nz") == "A; Example 1. Listing; z"
}

test "a finished reference to an option introduces nothing" {
  lead_in = each("See also -l, --list-only.", "Lihat juga --all", "For example -a.")
  expect body_of(".SH A\n{lead_in}\n.IP -a\nx") == "A; {lead_in}; -a; x"
}

test "a label that holds the first line of a paragraph introduces nothing" {
  expect body_of(".SH A\n.TP\nThe name. For example\nx/y.\n.RS\n.IP -a\nx\n.RE").ends_with("-a; x")
}

test "the last entry of an example's list may be a lead-in too" {
  expect body_of(".SH A\nFor example:\n.PP\n\\(bu See also:\n.IP -z\nx\n.PP\ny")
    == "A; For example:; y"
}

test "an example's list is left out even if a heading closes its .RS" {
  page = ".SH OPTIONS\n.TP\n-a\nAll. For example:\n.RS\n.TP\n-z\nZap.\n.SH AUTHOR\nMe."
  expect names_in(page) == ["-a"]
}

test "what's only mentioned is left out, however it's introduced and its list ends" {
  place = each(".TP\n-a\nAll.\n", ".TP\n-a\nAll.\n.PP\n", ".TP\n-a\nAll.\n.TP\n")
  lead_in = each("For example:", "Misalnya:", "See also", ".B Example 1")
  label = each(".TP\n-z", ".IP -z", ".HP\n-z\n.IP")
  end = each("", "\n.RE", "\n.SH MORE", "\n.SS More")
  expect names_in(".SH OPTIONS\n{place}.sp\n{lead_in}\n.RS\n{label}\nZap.{end}") == ["-a"]
  expect names_in(".SH OPTIONS\n.TP\n-a\nImplies:\n.RS\n{label}\nZap.{end}") == ["-a"]
}

test "a lead-in may end with a comma, with a reference or with a page's own title macro" {
  lead_in = each("For example,", "See\n.MR ls 1 :", ".de Sh\n.PP\n.B \\\\$1\n..\n.Sh Examples")
  expect names_in(".SH OPTIONS\n{lead_in}\n.TP\n-z\nZap.") == []
}

test "a lead-in counts whatever its ending" {
  start = each("", "Mix them. ", "Mix them, ")
  words = each("for example", "For instance", "e.g.", "such as", "sebagai contoh", "lihat juga")
  end = each("", ",", ":", " :")
  list = each(".TP\n-z\nZap.", ".RS\n.TP\n-z\nZap.\n.RE")
  expect names_in(".SH OPTIONS\n{start}{words}{end}\n{list}\n.PP\nMore.\n.TP\n-a\nAll.") == ["-a"]
}

test "a lead-in counts whichever macro prints it" {
  name = each("Sh", "Ss", "Ip", "Ex", "Title")
  call = each("{name} \"See ls(1):\"", "MR ls 1 :", "MR ls(1):", "BR ls (1):", "SM ls(1):")
  page = ".de {name}\n\\\\$1\n..\n.SH OPTIONS\nSee\n.{call}\n.TP\n-z\nZap."
  expect names_in(page) == []
}

test "options aren't lost after an example, after .RE 1 or under a subheading such as --example" {
  before = each(
    ".PP\nFor example:\n.PP\n-a foo",
    ".TP\n-b\n.RS\nText.\n.RS\nMore.\n.RE 1",
    ".SS \"Using --example\"",
  )
  expect names_in(".SH OPTIONS\n{before}\n.TP\n-c\nText.").last() == "-c"
}

test "an option's name is never taken for the wording of a heading or a lead-in" {
  name = each("--example", "--examples", "--contoh", "--for-instance", "--see-also", "-e, -g")
  above = each(".SH \"USING #\"", ".SS \"#\"", ".SS \"Using #\"", ".PP\nThese go with #:")
  expect names_in(".SH OPTIONS\n{above.replace("#", name)}\n.TP\n-c\nText.").last() == "-c"
}

test "a label in quotes isn't a lead-in to its own description" {
  expect names_in(".SH OPTIONS\n.PP\n\"--example\"\n.RS\nText.\n.RE") == ["--example"]
}

test "no label is a lead-in, whatever it spells and whatever is around it" {
  label = each("--example", "--contoh", "--see-also", "--for-instance", "-e, -g")
  written = each(`\fB#`, `\(dq#\(dq`, `\(lq\fB#\fR\(rq`).replace("#", label)
  entry = each(".TP\n#\nText.", ".IP \"#\"\nText.", ".HP\n#\n.IP\nText.", ".PP\n#\n.RS\nText.\n.RE")
  found = manual.read(".SH OPTIONS\n{entry.replace("#", written)}")
  expect found.options.map(option => option.description) == ["Text."]
}

test "a lead-in's list changes its style only from one described option to another" {
  entries = [each(Listed.all), each(Listed.all), each(Listed.tagged, :inset, :word), :tagged]
  var page = ".SH OPTIONS\nFor example:"
  var kept = List<Text>()
  var is_in_list = true
  var is_in_bullet = false
  for at, entry in entries {
    page.add("\n{entry.source.replace("#", "{at}")}")
    goes_on = entry.kind == entries[0].kind or (entries[0].is_described and entry.is_described)
    is_in_list = is_in_list and goes_on

    // A bullet's description goes on in the plain paragraphs after it.
    if is_in_list or (is_in_bullet and entry.kind == "prose") { continue }
    is_in_bullet = entry == :bullet
    kept.append(entry.options(at))
  }

  expect names_in(page) == kept
}

test "a lead-in keeps its list out, whatever word it starts with" {
  first = each("It", "-a", `\fB--all\fR`, `\fI-a\fR`, "--example", "-1", "-", `-\fIN\fR`, `"-a"`)
  rest = each(
    " may be mixed. For example:",
    " is like these, e.g.",
    ", misalnya:",
    " for example",
    ": see also:",
  )
  paragraph = each(".PP\n#", ".PP\n• #", ".TP\n-b\n#").replace("#", first + rest)
  entry = each(Listed.tagged, :hanging, :inset, :bullet)
  list = [0, 1].map(at => entry.source.replace("#", "{at}")).join("\n")

  // In a description, a list is level with its lead-in once it's inside an `.RS`.
  is_inset = paragraph.starts_with(".TP") or each(true, false)
  page = ".SH OPTIONS\n{paragraph}\n{if is_inset { ".RS\n{list}\n.RE" } else { list }}"
  expect not names_in(page).any(name => name.starts_with("--o"))
  expect left_out_of(page) == ["--o0"]
}

test "a lead-in that's an option's label still defines it, and nothing from its list" {
  (label, description) = each(
    (".TP\n--a Mix them in, for example:", "Mix them in, for example:"),
    (".HP\n--a\nMix them in. Misalnya:", "Mix them in."),
    (".PP\n• \\fB--a\\fR: Mix. See also:", "Mix."),
    (".TP\n--a, for example:", "One."),
    (".PP\n--a, for example:", "One."),
  )
  entry = each(".IP #\nOne.", ".TP\n#\nOne.", ".PP\nOne.\n.RS\n.IP #\nMore.\n.RE")
  list = ["-z", "--no-a"].map(name => entry.replace("#", name)).join("\n")
  found = manual.read(".SH OPTIONS\n{label}\n.RS\n{list}\n.RE\n.TP\n-b\nNext.")
  expect found.options.map(option => (option.spellings[0].usage(), option.description))
    == [("--a", description), ("-b", "Next.")]
  expect found.left_out.map(name => name.text) == ["-z"]
}

test "a label that's a lead-in adds a --no- option from the text after its example" {
  label = each(".TP\n--a Mix them in, for example:", ".HP\n--a\nMix them in. Misalnya:")
  example = each(".IP\nx --no-a", ".RS\n.IP -z\nZap.\n.IP --no-a\nNone.\n.RE")
  page = ".SH OPTIONS\n{label}\n{example}\n.IP\nUse --no-a to stop."
  expect manual.read(page).options[1].description == "Use --no-a to stop."
}

test "a lead-in isn't stacked with the label after its list" {
  page = ".SH OPTIONS\n-a, for example:\n.IP word\nText.\n.PP\n--bee\n.RS\nText.\n.RE"
  expect names_in(page) == ["--bee"]
}

// Returns the paragraphs that are left of the text below a label.
fn own_text(below: Str) -> Text {
  body = parts.split(blocks_of(".SH OPTIONS\n.TP\n-a\n{below}")).body
  definition = definitions.find(body)[0]
  own_paragraphs(definition.last_label, definition.body)
    .map(at => text_of(definition.body[at].text))
    .join(" | ")
}

test own_text {
  "A.\n\nB.\n.RS\n.IP c\nD."                 => "A. | B. | c | D."
  "A.\n.nf\nx -a\n.fi\nB."                   => "A. | B."
  "Run:\n.RS\n$ x -a\n.RE\n.IP\nB."          => "Run: | B."
  "Run:\n\n$ x \\e\n  -a\n\nB."              => "Run: | B."
  "Example:\n.EX\nx -a\n.EE\nB."             => "Example: | B."
  "Example:\n.RS\nx -a\n.RE\n.IP\nB."        => "Example: | B."
  "Example:\n\nx -a\n\nB."                   => "Example: | B."
  "Example:\n.br\nx -a\n.br\nx -b\n\nB."     => "Example: | B."
  "See also\n.IP\n-b, -c\n.IP\nB."           => "See also | B."
  "Example:\n\nx -a\n\nMisalnya:\n\nx\n\nB." => "Example: | Misalnya: | B."
}
