import ./manual

fn exported(page: Str) -> Text { text(manual.read(page)).words().list().join("") }

test "the JSON has every spelling, argument, choice and disagreement" {
  page = ".SH SYNOPSIS\n-z\n[options]\n.SH OPTIONS\n.IP \"-m, --mode[=a|b], --m=\"\nPick."
  expect exported(page)
    == `{"options":[{"spellings":[{"name":"-m","line":5,"argument":null},`
      + `{"name":"--mode","line":5,"argument":{"name":"a|b","line":5,"optional":true,"joint":"equals"}},`
      + `{"name":"--m","line":5,"argument":{"name":null,"line":5,"optional":false,"joint":"equals"}}],`
      + `"choices":[{"value":"a","line":5},{"value":"b","line":5}],"description":"Pick."}],`
      + `"disagreements":[{"kind":"undefined","option":"-z",`
      + `"message":"line2:-zisinthesummary,butisn'tdefined"}]}`
}

test "no summary isn't the same as no disagreements" {
  expect exported(".SH NAME\nx") == `{"options":[],"disagreements":null}`
  expect exported(".SH SYNOPSIS\nx") == `{"options":[],"disagreements":[]}`
}

fn spellings_in(label: Str) -> List<Spelling> {
  inferred = manual.read(".TH X 1\n.SH OPTIONS\n.TP\n{label}\nText.\n")
  inferred.options.flat_map(option => exported_option(option).spellings)
}

fn on_line_4(name: Str, argument: Str, joint: Str) -> Spelling {
  Spelling { name, line: 4, argument: Argument { name: argument, line: 4, optional: false, joint } }
}

test "the argument of grep's -C is NUM" {
  expect spellings_in(`.BI \-C " NUM" "\fR,\fP \-" NUM "\fR,\fP \-\^\-context=" NUM`)
    == [on_line_4("-C", "NUM", "separate"), on_line_4("--context", "NUM", "equals")]
}

test "tar's -N needs a DATE" {
  expect spellings_in(`\fB\-N\fR, \fB\-\-newer\fR=\fIDATE\fR, \fB\-\-after\-date\fR=\fIDATE\fR`)
    == [
      on_line_4("-N", "DATE", "separate"),
      on_line_4("--newer", "DATE", "equals"),
      on_line_4("--after-date", "DATE", "equals"),
    ]
}
