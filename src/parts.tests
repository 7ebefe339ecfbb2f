import ./glyphs { text_of }
import ./helpers { blocks_of }

fn texts(blocks: [Block]) -> Text { blocks.map(block => text_of(block.text)).join("; ") }
fn body(page: Str) -> Text { texts(split(blocks_of(page)).body) }

test "the summary is set apart, in either language" {
  heading = each("SYNOPSIS", "Synopsis", "RINGKASAN", "SINOPSIS")
  parts = split(blocks_of(".SH {heading}\nls -a\n.SH OPTIONS\nb"))
  expect (texts(parts.summary), texts(parts.body)) == ("ls -a", "OPTIONS; b")
}

test "a section of examples or references is dropped, with its subsections" {
  heading = each("EXAMPLES", "Usage example", "SEE ALSO", "CONTOH", "LIHAT JUGA", "EXIT STATUS")
  expect body(".SH {heading}\n.IP -a\nx\n.SS Options\n.IP -b\ny\n.SH MORE\nz") == "MORE; z"
}

test "so is a subsection" {
  heading = each("Examples", "Contoh-contoh", "See also")
  expect body(".SH A\n.SS {heading}\n.IP -a\nx\n.SS B\ny") == "A; B; y"
}

test "what a lead-in introduces is dropped" {
  lead_in = each("For example:", "Do it. Here are examples:", "Misalnya:", "See also", "See ls(1):")
  introduced = each(
    ".RS\n.IP -a\nx\n.RE",
    ".IP -a\nx\n.IP -b\ny",
    ".PP\n-a\n.br\n-b\n.RS\nx\n.RE",
    ".IP \\(bu\n-a: x",
  )
  expect body(".SH A\n{lead_in}\n{introduced}\n.PP\nz\n.IP -c\nw") == "A; {lead_in}; z; -c; w"
}

test "an example doesn't take the next option with it" {
  expect body(".SH A\n.IP -a\nExample:\n.IP -b\nx") == "A; -a; Example:; -b; x"
  expect body(".SH A\nExample:\n.nf\nls\n.fi\n.IP -b\nx") == "A; Example:; ls; -b; x"
  expect body(".SH A\n.IP Example\n-a\n.IP -b\nx") == "A; Example; -b; x"
}

test "an example in an earlier sentence or an aside introduces nothing" {
  lead_in = each("Shorten them, for example. They are:", "These (for example in scripts) apply:")
  expect body(".SH A\n{lead_in}\n.IP -a\nx") == "A; {lead_in}; -a; x"
}

test "a numbered title in bold introduces an example" {
  expect body(".SH A\n.B Example 1. Listing\n.IP -a\nx\n.PP\nz") == "A; Example 1. Listing; z"
}

test "a finished reference to an option introduces nothing" {
  lead_in = each("See also -l, --list-only.", "Lihat juga --all", "For example -a.")
  expect body(".SH A\n{lead_in}\n.IP -a\nx") == "A; {lead_in}; -a; x"
}

test "nor does a label that holds the first line of a paragraph" {
  expect body(".SH A\n.TP\nThe name. For example\nx/y.\n.RS\n.IP -a\nx\n.RE").ends_with("-a; x")
}

test "the last entry of an example's list may be a lead-in too" {
  expect body(".SH A\nFor example:\n.PP\n\\(bu See also:\n.IP -z\nx\n.PP\ny")
    == "A; For example:; y"
}

test "SYNTAX is the summary only right after the name, on a page with no other" {
  page = [
    each("", "SYNOPSIS", "DESCRIPTION"),
    each("NAME", "NAMA", "OTHER"),
    each("SYNTAX", "SINTAKS", "Syntax", "USAGE", "SYNTAX OF FILES", "SYNTAX (OLD)", "OTHER"),
    each("SYNTAX", "RINGKASAN", "OTHER"),
  ].filter(heading => heading != "")

  // Each section's text is its position.
  var source = "", usual = List<Text>(), after_name = List<Text>()
  for at, heading in page {
    source.add(".SH {heading}\n{at}\n")
    if heading is "SYNOPSIS" | "RINGKASAN" { usual.push("{at}") }
    if heading is "SYNTAX" | "SINTAKS" | "Syntax" and page[at - 1] is "NAME" | "NAMA" {
      after_name.push("{at}")
    }
  }

  expected = if usual.is_empty() { after_name } else { usual }
  parts = split(blocks_of(source))
  expect texts(parts.summary) == expected.join("; ")
  expect not parts.body.any(block => expected.has(text_of(block.text)))
}

test "an empty SYNOPSIS isn't another summary, and a subsection isn't one at all" {
  expect texts(split(blocks_of(".SH NAME\n.SH SYNTAX\nx\n.SH SYNOPSIS")).summary) == "x"
  expect split(blocks_of(".SH NAME\n.SS SYNTAX\nx")).summary.is_empty()
}
