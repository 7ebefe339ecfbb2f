import ./glyphs { text_of }
import ./helpers { blocks_of, body_of, texts_of }

test "the summary is set apart, in either language" {
  heading = each("SYNOPSIS", "Synopsis", "RINGKASAN", "SINOPSIS")
  parts = split(blocks_of(".SH {heading}\nls -a\n.SH OPTIONS\nb"))
  expect (texts_of(parts.summary), texts_of(parts.body)) == ("ls -a", "OPTIONS; b")
}

test "a section of examples or references is dropped, with its subsections" {
  heading = each("EXAMPLES", "Usage example", "SEE ALSO", "CONTOH", "LIHAT JUGA", "EXIT STATUS")
  expect body_of(".SH {heading}\n.IP -a\nx\n.SS Options\n.IP -b\ny\n.SH MORE\nz") == "MORE; z"
}

test "a subsection of examples or references is dropped" {
  heading = each("Examples", "Contoh-contoh", "See also")
  expect body_of(".SH A\n.SS {heading}\n.IP -a\nx\n.SS B\ny") == "A; B; y"
}

test "SYNTAX is the summary only right after the name, on a page with no other" {
  page = [
    each("", "SYNOPSIS", "DESCRIPTION"),
    each("NAME", "NAMA", "OTHER"),
    each("SYNTAX", "SINTAKS", "Syntax", "USAGE", "SYNTAX OF FILES", "SYNTAX (OLD)", "OTHER"),
    each("SYNTAX", "RINGKASAN", "OTHER"),
  ].filter(heading => heading != "")

  // Each section's text is its position.
  var source = "", usual = List<Text>(), after_name = List<Text>()
  for at, heading in page {
    source.add(".SH {heading}\n{at}\n")
    if heading is "SYNOPSIS" | "RINGKASAN" { usual.push("{at}") }
    if heading is "SYNTAX" | "SINTAKS" | "Syntax" and page[at - 1] is "NAME" | "NAMA" {
      after_name.push("{at}")
    }
  }

  expected = if usual.is_empty() { after_name } else { usual }
  parts = split(blocks_of(source))
  expect texts_of(parts.summary) == expected.join("; ")
  expect not parts.body.any(block => expected.has(text_of(block.text)))
}

test "an empty SYNOPSIS isn't another summary, and a subsection isn't one at all" {
  expect texts_of(split(blocks_of(".SH NAME\n.SH SYNTAX\nx\n.SH SYNOPSIS")).summary) == "x"
  expect split(blocks_of(".SH NAME\n.SS SYNTAX\nx")).summary.is_empty()
}
