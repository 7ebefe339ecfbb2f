import ./helpers { Listed, left_out_of }

test "each lead-in warns of the first spelling in its list that the table lacks" {
  entry = each(Listed.all)
  list = [0, 1, 2].map(at => entry.source.replace("#", "{at}")).join("\n")
  (open, close) = each(("", ""), (".RS\n", "\n.RE"))
  page = ".SH OPTIONS\nFor example:\n{open}{list}{close}\n.PP\nSee also\n.IP -z\nZap.\n.SH MORE\n"
  first = [0, 1].flat_map(at => entry.options(at)).filter(name => name != "--o0").first_items(1)
  expect left_out_of(page + ".IP --o0\nText.") == first + ["-z"]
}

test "a lead-in in a description or in another's list warns too, but of no label twice" {
  inner = "\n.RS\n.IP -z\nZap.\n.RE"
  expect left_out_of(".SH A\n.IP -a\nAll. For example:{inner}") == ["-z"]
  expect left_out_of(".SH A\nFor example:\n.IP -y\nYes. See also:{inner}") == ["-y", "-z"]
  expect left_out_of(".SH A\n.B Examples\n.RS\nFor example:{inner}") == ["-z"]
}

test "a section of examples or references gives no warning, even after a lead-in" {
  heading = each(".SH EXAMPLES", ".SS Contoh", ".SH \"SEE ALSO\"", ".SS \"See also\"")
  expect left_out_of(".SH A\n{heading}\n{each("", "For example:\n")}.IP -z\nZap.") == []
}
