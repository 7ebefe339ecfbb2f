import ./helpers { outline_of }

fn outline(page: Str) -> Text { outline_of(lay_out(page).blocks) }

test "lines fill a paragraph, and a heading may be on the next line" {
  expect outline(".SH SEE ALSO\na\n.B b\n.PP\nc\n\nd\n.SS\nMore\ne")
    == "heading 0 SEE ALSO; prose 0 a b; prose 0 c; prose 0 d; subheading 0 More; prose 0 e"
}

test "each kind of hanging paragraph is a tag above deeper text" {
  for page in [".TP 4\na\nb", ".IP a 4\nb", ".HP\na\n.IP\nb", ".TP\n.PD 0\na\n.RS\nb\n.RE"] {
    expect outline(page) == "tag 0 a; prose 1 b"
  }
}

test "lists nest, and a heading ends them" {
  expect outline(".TP\na\n.RS\n.TP\nb\nc\n.RE\n.RE\n.RS 0.0\nd\n.RS\n.SH E\nf")
    == "tag 0 a; tag 1 b; prose 2 c; prose 0 d; heading 0 E; prose 0 f"
}

test "bullets are left out of their items" {
  expect outline(".IP \\(bu 2\na\nb\n.RS\n\\h'-04'\\(bu\\h'+03'\\c\nc") == "item 1 a b; item 1 c"
}

test "unfilled lines stay apart" {
  expect outline(".EX\na\nb\n.EE\nc") == "display 0 a; display 0 b; prose 0 c"
}

test "tags are tight after .TQ or .PD 0" {
  blocks = lay_out(".TP\na\n.TQ\nb\n.TP\nc\n.PD 0\n.IP d\n.PD\n.IP e").blocks
  expect blocks.map(block => block.is_tight) == [false, true, false, true, false]
}

test "the synopsis macros write a usage line" {
  expect outline(".SY cut\n.OP \\-d sep\n.OP \\-s\n.YS") == "prose 0 cut [-d sep] [-s]"
}

test "text is as deep as the insets that are open, which .RE may close down to a level" (
  steps: List<u8>,
) {
  var page = "", depth = 0, expected = List<Int>()
  for step in steps {
    level = Int(step % 8)
    if level > 4 {
      page.add(".RS\nx\n")
      depth += 1
    } else if level == 4 {
      page.add(".RE\nx\n")
      depth = max(depth - 1, 0)
    } else {
      page.add(".RE {level}\nx\n")
      depth = min(depth, max(level - 1, 0))
    }

    expected.push(depth)
  }

  expect lay_out(page).blocks.map(block => Int(block.level)) == expected
}
