import ./helpers { blocks_of, outline_of }

fn outline(page: Str) -> Text { outline_of(blocks_of(page)) }

test "an .RS that's left open doesn't swallow the options after it" {
  expect outline(".IP -a\nb\n.RS\n.IP -c\nd") == "tag 0 -a; prose 1 b; tag 0 -c; prose 1 d"
}

test "an open .RS indents its list if the text above announces one" {
  above = each("Implies:", "For example,")
  expect outline("{above}\n.RS\n.IP -c\nd") == "prose 0 {above}; tag 1 -c; prose 2 d"
}

test "a slip is mended only as far as the end of its section" {
  expect outline(".RS\n.IP -a\n.SS B\n.IP -c\nd\n.RS\n.IP e")
    == "tag 0 -a; subheading 0 B; tag 0 -c; prose 1 d; tag 1 e"
}

test "a plain line above a slip is no label, so it keeps its default, which announces nothing" {
  expect outline("-a; default=:\n.RS\n.IP -c\nd") == "prose 0 -a; default=:; tag 0 -c; prose 1 d"
}
