import ./manual

fn exported(page: Str) -> Text { text(manual.read(page)).words().list().join("") }

test "the JSON has every spelling, argument, choice and disagreement" {
  page = ".SH SYNOPSIS\n-z\n[options]\n.SH OPTIONS\n.IP \"-m, --mode[=a|b], --m=\"\nPick."
  expect exported(page)
    == `{"options":[{"spellings":[{"name":"-m","line":5,"argument":null},`
      + `{"name":"--mode","line":5,"argument":{"name":"a|b","line":5,"optional":true,"joint":"equals"}},`
      + `{"name":"--m","line":5,"argument":{"name":null,"line":5,"optional":false,"joint":"equals"}}],`
      + `"choices":[{"value":"a","line":5},{"value":"b","line":5}],"description":"Pick."}],`
      + `"disagreements":[{"kind":"undefined","option":"-z",`
      + `"message":"line2:-zisinthesummary,butisn'tdefined"}]}`
}

test "no summary isn't the same as no disagreements" {
  expect exported(".SH NAME\nx") == `{"options":[],"disagreements":null}`
  expect exported(".SH SYNOPSIS\nx") == `{"options":[],"disagreements":[]}`
}
