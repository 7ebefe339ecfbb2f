import ./helpers { typeset }

// Returns the sentence with a # for each character of an example or a reference.
fn masked(source: Str) -> Text {
  sentence = typeset(source)
  marks = in_mentions(sentence)
  List.filled_by(marks.size, at => if marks[at] { "#" } else { "{sentence[at].char}" }).join("")
}

test masked {
  "For example, a, b."       => "##################"
  "EXAMPLE: a; b."           => "##########; b."
  "A (e.g. b, c) d."         => "A (#########) d."
  "A, such as b (c, d), e."  => "A, ################, e."
  "A, misalnya, b, c."       => "A, ###########, c."
  "A, for example."          => "A, ############"
  "See a, b."                => "#########"
  "A (lihat b), c."          => "A (#######), c."
  "A, see b, c; d."          => "A, ########; d."
  "A and see also b, c."     => "A and ##############"
  "To see it, a."            => "To see it, a."
  "Seed it, see-through."    => "Seed it, see-through."
  "Print an example, a."     => "Print an example, a."
  "--see and --misal are a." => "--see and --misal are a."
}

fn is_elsewhere(after_name: Str) -> Bool { is_of_another_page(typeset(after_name), 0) }

test is_elsewhere {
  " of git-fetch(1)."       => true
  "' option in ls(1)"       => true
  " pada ls(1)"             => true
  " in a pipe to less(1)."  => false
  " to stop using less(1)." => false
  " in"                     => false
}
