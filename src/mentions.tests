import ./definitions
import ./glyphs { text_of }
import ./helpers { blocks_of, typeset }
import ./parts

// Returns the paragraphs that are left of the text below a label.
fn own_text(below: Str) -> Text {
  body = parts.split(blocks_of(".SH OPTIONS\n.TP\n-a\n{below}")).body
  description = definitions.find(body)[0].body
  own_paragraphs(description).map(at => text_of(description[at].text)).join(" | ")
}

test own_text {
  "A.\n\nB.\n.RS\n.IP c\nD."                 => "A. | B. | c | D."
  "A.\n.nf\nx -a\n.fi\nB."                   => "A. | B."
  "Run:\n.RS\n$ x -a\n.RE\n.IP\nB."          => "Run: | B."
  "Run:\n\n$ x \\e\n  -a\n\nB."              => "Run: | B."
  "Example:\n.EX\nx -a\n.EE\nB."             => "Example: | B."
  "Example:\n.RS\nx -a\n.RE\n.IP\nB."        => "Example: | B."
  "Example:\n\nx -a\n\nB."                   => "Example: | B."
  "Example:\n.br\nx -a\n.br\nx -b\n\nB."     => "Example: | B."
  "See also\n.IP\n-b, -c\n.IP\nB."           => "See also | B."
  "Example:\n\nx -a\n\nMisalnya:\n\nx\n\nB." => "Example: | Misalnya: | B."
}

// Returns the sentence with a # for each character of an aside.
fn masked(source: Str) -> Text {
  sentence = typeset(source)
  marks = in_asides(sentence)
  List.filled_by(marks.size, at => if marks[at] { "#" } else { "{sentence[at].char}" }).join("")
}

test masked {
  "For example, a, b."       => "##################"
  "EXAMPLE: a; b."           => "##########; b."
  "A (e.g. b, c) d."         => "A (#########) d."
  "A, such as b (c, d), e."  => "A, ################, e."
  "A, misalnya, b, c."       => "A, ###########, c."
  "A, for example."          => "A, ############"
  "See a, b."                => "#########"
  "A (lihat b), c."          => "A (#######), c."
  "A, see b, c; d."          => "A, ########; d."
  "A and see also b, c."     => "A and ##############"
  "To see it, a."            => "To see it, a."
  "Seed it, see-through."    => "Seed it, see-through."
  "Print an example, a."     => "Print an example, a."
  "--see and --misal are a." => "--see and --misal are a."
}

fn is_elsewhere(after_name: Str) -> Bool { is_of_another_page(typeset(after_name), 0) }

test is_elsewhere {
  " of git-fetch(1)."       => true
  "' option in ls(1)"       => true
  " pada ls(1)"             => true
  " in a pipe to less(1)."  => false
  " to stop using less(1)." => false
  " in"                     => false
}
