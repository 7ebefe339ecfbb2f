import ./helpers { options_in }

test "the description is the first sentence" {
  expect options_in(".TP\n-a\nShow all,  e.g. dot\nfiles.  Slow.")[0].description
    == "Show all, e.g. dot files."
}
