// Pins down where each phrase counts, since the places take nearly the same phrases, but not quite.
import ./manual

// The phrase replaces the #. Where it counts, the --no-a after it is only mentioned.
table Place       | source: Str {
  starts_heading  | ".SH \"# x\"\n.IP --no-a"
  in_heading      | ".SH \"More #\"\n.IP --no-a"
  whole_sentence  | ".PP\n#.\n.IP --no-a"
  starts_title    | ".PP\n.B # 1\n.IP --no-a"
  starts_to_colon | ".PP\n# these:\n.IP --no-a"
  before_colon    | ".PP\nTry # these:\n.IP --no-a"
  breaks_off      | ".PP\nTry #\n.IP --no-a"
  ends_sentence   | ".PP\nTry #.\n.IP --no-a"
  starts_clause   | "Do it; # --no-a."
  in_clause       | "Do it # --no-a."
  with_colon      | "Do it #: --no-a."
}

fn places_of(phrase: Str) -> List<Place> {
  Place.all.filter(place => {
    page = ".SH OPTIONS\n.IP --a\n{place.source.replace("#", phrase)}\nText."
    manual.read(page).options.size == 1
  })
}

fn expect_counts(phrases: [Text], only_in: List<Place>) {
  for phrase in phrases {
    expect (phrase, places_of(phrase)) == (phrase, only_in.sorted_by(place => Int(place)))
  }
}

const in_clauses: List<Place> = [:starts_clause, :in_clause, :with_colon]

test "each phrase for an example counts in just its own places" {
  usual: List<Place> = [:starts_heading, :in_heading, :starts_to_colon, :before_colon]
  expect_counts(
    ["example", "examples", "contoh"],
    usual + [:whole_sentence, :starts_title, :with_colon],
  )
  expect_counts(["for example", "sebagai contoh"], usual + in_clauses + [:breaks_off])
  expect_counts(
    ["for instance", "such as", "contohnya", "misalnya"],
    usual + in_clauses + [:whole_sentence, :breaks_off],
  )
  expect_counts(["misal"], usual + in_clauses + [:whole_sentence])
  expect_counts(["e.g."], usual + in_clauses + [:whole_sentence, :breaks_off, :ends_sentence])
}

test "each phrase for a reference counts in just its own places" {
  as_title: List<Place> = [:starts_heading, :whole_sentence]
  expect_counts(["references", "rujukan"], as_title)
  expect_counts(
    ["see also", "lihat juga"],
    as_title + in_clauses + [:starts_to_colon, :before_colon, :breaks_off],
  )
  expect_counts(["lihat pula"], as_title + in_clauses + [:starts_to_colon])
  expect_counts(["also see"], in_clauses)
  expect_counts(["see", "lihat"], [:starts_to_colon, :starts_clause])
}
