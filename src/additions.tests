import ./manual

// The labels are those of a table's rows, with the line of each added one.
fn outline(page: Str) -> Text {
  rows = manual.read(".SH OPTIONS\n{page}").options.map(option => {
    usages = option.spellings.map(spelling => spelling.usage()).join(", ")
    if option.is_added { "{usages} at {option.spellings[0].name.line}" } else { usages }
  })

  rows.join("; ")
}

// The text starts on line 4.
fn below_cache(text: Str) -> Text { outline(".TP\n--cache\n{text}") }

test "a --no- option is added whatever its font, quotes or punctuation" {
  name = each(
    "--no-cache",
    `\fB\-\-no\-cache\fR`,
    `\fI--no-cache\fR`,
    `\fB--no-\fIcache\fR`,
    `--\fIno\fR-cache`,
  )
  around = each(
    "#",
    "#.",
    "#...",
    "#, or",
    "#: so",
    "(#)",
    "[#]",
    "\"#\"",
    "`#'",
    "“#”",
    "--cache/#",
    "#=1",
    "*#*",
  )
  expect below_cache("Use {around.replace("#", name)}") == "--cache; --no-cache at 4"
}

test "a --no- option is added only if it's the whole name, letter for letter" {
  name = each(
    "--no-cache-dir",
    "--no-caches",
    "--no-cache2",
    "--no-cache_dir",
    "--no-cache.dir",
    "--no-cache:dir",
    "--no-cache-*",
    `\fB--no-cache\fIdir\fR`,
    "--no-cach",
    "--no-Cache",
    "--No-cache",
    "-no-cache",
    "---no-cache",
    "x--no-cache",
    "--nocache",
    "--[no-]cache",
    `\(enno-cache`,
    "--no- cache",
    "--no-",
  )
  expect below_cache("Use {name} here.") == "--cache"
}

test "a --no- option that's only in an example or a cross-reference isn't added" {
  mention = each(
    ".nf\nx --no-cache\n.fi",
    ".EX\nx --no-cache\n.EE",
    ".TS\nl.\n--no-cache\n.TE",
    "For example:\n.RS\nx --no-cache\n.RE",
    "Example:\n.br\nx --no-cache",
    "Run:\n.IP\n$ x --no-cache",
    "For example, x --no-cache is slow.",
    "Misalnya, x --no-cache.",
    "See also --all and --no-cache.",
    "It's like --no-cache in pip(1).",
  )
  expect below_cache("Cache.\n{mention}") == "--cache"
  line = 7 + mention.count("\n")
  expect below_cache("Cache.\n{mention}\n.IP\nUse --no-cache.") == "--cache; --no-cache at {line}"
}

test below_cache {
  "Cache.\n.IP\nMore.\n.IP\nUse --no-cache."        => "--cache; --no-cache at 8"
  "Cache.\n.RS\n.IP --no-cache\nDon't.\n.RE"        => "--cache; --no-cache at 6"
  "If slow (e.g. NFS), use --no-cache."             => "--cache; --no-cache at 4"
  "Use --no-cache (see below), for example on NFS." => "--cache; --no-cache at 4"
  "Use\n.BR --no- cache ."                          => "--cache; --no-cache at 5"
  "Use --no-\\c\ncache."                            => "--cache; --no-cache at 4"
  "Cache.\n.PP\nUse --no-cache."                    => "--cache"
  "Cache.\n.IP --all\nUse --no-cache."              => "--cache; --all"
}

test outline {
  ".IP -a\nUse --no-a."                          => "-a"
  ".IP -all\nUse --no-all."                      => "-all"
  ".IP --a\nUse --no-a or --no-no-a."            => "--a; --no-a at 3"
  ".IP --a\nUse --no-a.\n.IP --a\nUse --no-a."   => "--a; --no-a at 3; --a"
  ".IP --a\nAll.\n.IP --a\nUse --no-a."          => "--a; --a; --no-a at 5"
  ".IP --a\nUse --no-a.\n.IP --no-a=X\nNone."    => "--a; --no-a=X"
  ".IP --[no-]a\nUse --no-a."                    => "--a; --no-a"
  ".TP\n--a, --b\nUse --no-b or --no-a."         => "--a, --b; --no-b at 4; --no-a at 4"
  ".TP\n--a, --b, --no-a\nUse --no-b."           => "--a, --b; --no-b at 4; --no-a"
  ".TP\n--no-a, --a, --b\nUse --no-b."           => "--no-a; --a, --b; --no-b at 4"
  ".IP \\(bu\n\\fB--a\\fR: Use --no-a."          => "--a; --no-a at 3"
  ".IP \\(bu\n\\fB--a\\fR: Example:\n\nx --no-a" => "--a"
  ".SS --a\nUse --no-a."                         => "--a; --no-a at 3"
}

test "a lead-in's list gives no warning for a spelling that's been added" {
  page = ".SH OPTIONS\n.IP --a\nUse --no-a.\n.PP\nFor example:\n.IP --no-a\nx\n.IP --b\nx"
  expect manual.read(page).left_out.map(name => name.text) == ["--b"]
}

test "a long sentence isn't repeated without end" {
  label = List.filled_by(2000, at => "--a{at}").join(", ")
  expect manual.read(
    ".SH OPTIONS\n.TP\n{label}\nUse {label.replace("--", "--no-")}."
  ) fails :too_many_findings
}
