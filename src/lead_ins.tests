import ./definitions
import ./glyphs { text_of }
import ./helpers { blocks_of }
import ./parts

// Returns the paragraphs that are left of the text below a label.
fn own_text(below: Str) -> Text {
  body = parts.split(blocks_of(".SH OPTIONS\n.TP\n-a\n{below}")).body
  definition = definitions.find(body)[0]
  own_paragraphs(definition.last_label, definition.body)
    .map(at => text_of(definition.body[at].text))
    .join(" | ")
}

test own_text {
  "A.\n\nB.\n.RS\n.IP c\nD."                 => "A. | B. | c | D."
  "A.\n.nf\nx -a\n.fi\nB."                   => "A. | B."
  "Run:\n.RS\n$ x -a\n.RE\n.IP\nB."          => "Run: | B."
  "Run:\n\n$ x \\e\n  -a\n\nB."              => "Run: | B."
  "Example:\n.EX\nx -a\n.EE\nB."             => "Example: | B."
  "Example:\n.RS\nx -a\n.RE\n.IP\nB."        => "Example: | B."
  "Example:\n\nx -a\n\nB."                   => "Example: | B."
  "Example:\n.br\nx -a\n.br\nx -b\n\nB."     => "Example: | B."
  "See also\n.IP\n-b, -c\n.IP\nB."           => "See also | B."
  "Example:\n\nx -a\n\nMisalnya:\n\nx\n\nB." => "Example: | Misalnya: | B."
}
