// The rows of the option table, which has one for each option.
import ./glyphs { Quote }
import ./spellings { Spelling }

// An option is added if it has no label, and is the --no-NAME that the description of --NAME names.
pub data Option {
  spellings: List<Spelling>,
  description: Text,
  choices: List<Quote> = [],
  is_added: Bool = false,
}

pub spec fn defines(table: [Option], name: Str) -> Bool {
  any option in table {
    any spelling in option.spellings { spelling.name.text == name }
  }
}

pub fn defined_names(table: [Option]) -> Set<Text> {
  claim every name: Text { result.has(name) == defines(table, name) }

  var known = Set<Text>()
  for option in table {
    for spelling in option.spellings { known.add(spelling.name.text) }
  }

  known
}
