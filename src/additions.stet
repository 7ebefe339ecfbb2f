// Adds the --no- options that have no label, but are named in the description of their opposite.
import ./blocks { Block, has_in_filled_text }
import ./budget { Budget }
import ./definitions { Definition }
import ./glyphs { Glyph, Quote, char_at, has_text, has_text_at, is_alphanumeric }
import ./lead_ins
import ./mentions
import ./names
import ./rows { Option, defines }
import ./spellings { Spelling }
import ./wording { one_line, sentences }

const prefix = "--no-"

// An option, and the definition that it was read from.
pub data Entry { option: Option, definition: read Definition }

// The row is just one spelling, which is in these blocks letter for letter.
pub spec fn is_named_in(blocks: [Block], row: Option) -> Bool {
  row.choices.is_empty()
    and row.spellings is [only]
    and only.argument is none
    and has_in_filled_text(blocks, only.name)
}

spec fn negates(row: Option, option: Option) -> Bool {
  row.spellings is [only] and any own in option.spellings {
    own.name.text.starts_with("--")
      and only.name.text.bytes == "--no-".bytes + own.name.text.bytes[2..]
  }
}

// Each added row is --no-NAME for a --NAME that a label defines, and no label defines it.
pub spec fn adds_only_new_negations(table: [Option]) -> Bool {
  labeled = table.filter(row => not row.is_added)
  every row in table {
    if row.is_added {
      (any option in labeled { negates(row, option) })
        and every spelling in row.spellings { not defines(labeled, spelling.name.text) }
    }
  }
}

spec fn is_added_for(entry: Entry, row: Option) -> Bool {
  row.is_added and negates(row, entry.option) and is_named_in(entry.definition.body, row)
}

spec fn options_in(entries: [Entry]) -> [Option] { entries.map(entry => entry.option) }

spec fn is_new(row: Option, known: Set<Text>) -> Bool {
  every spelling in row.spellings { not known.has(spelling.name.text) }
}

pub fn add(take entries: List<Entry>, edit budget: Budget) -> List<Option> {
  proved require every entry in entries { not entry.option.is_added }

  // The table's own options stay as they are, in their order.
  claim if succeeds {
    result.filter(row => not row.is_added) == options_in(old entries)
  }

  claim if succeeds {
    every row in result {
      any entry in old entries { row == entry.option or is_added_for(entry, row) }
    }
  }

  // Nothing is added that the table has already.
  claim if succeeds {
    every row in result {
      if row.is_added {
        every spelling in row.spellings { not defines(options_in(old entries), spelling.name.text) }
      }
    }
  }

  claim if succeeds { adds_only_new_negations(result) }

  var known = names_of(entries), rows = List<Option>()
  for at, entry in take entries {
    invariant rows.filter(row => not row.is_added) == options_in((old entries)[..at])
    invariant every name: Text {
      if defines(options_in(old entries), name) { known.has(name) }
    }

    added = named_in(entry, edit known, edit budget)
    rows.push(take entry.option)
    rows.append(added)
  }

  rows
}

fn names_of(entries: [Entry]) -> Set<Text> {
  claim every name: Text {
    if defines(options_in(entries), name) { result.has(name) }
  }

  var known = Set<Text>()
  for entry in entries {
    for spelling in entry.option.spellings { known.add(spelling.name.text) }
  }

  known
}

// One long sentence may name many, so each further copy of it counts among the findings.
fn named_in(entry: Entry, edit known: Set<Text>, edit budget: Budget) -> List<Option> {
  claim if succeeds {
    every row in result { is_added_for(entry, row) and is_new(row, old known) }
  }

  claim every name in old known { known.has(name) }

  description = entry.definition.body
  if not description.any(block => has_text(block.text, prefix)) { return [] }
  wanted = Set.of(entry.option.spellings.filter_map(spelling => negated(spelling.name.text)))
  var added = List<Option>()
  for at in lead_ins.own_paragraphs(entry.definition.last_label, description) {
    invariant every row in added { is_added_for(entry, row) and is_new(row, old known) }

    invariant every text in old known { known.has(text) }

    for sentence in sentences(description[at].text) {
      invariant every row in added { is_added_for(entry, row) and is_new(row, old known) }

      invariant every text in old known { known.has(text) }

      var is_repeat = false
      for name in names_in(sentence) {
        invariant every row in added { is_added_for(entry, row) and is_new(row, old known) }

        invariant every text in old known { known.has(text) }

        if not wanted.has(name.text) or known.has(name.text) { continue }
        proof glyphs.in_whole(name, sentence, description[at].text)
        known.add(name.text)
        text = one_line(sentence)
        budget.spend(name.text.size + if is_repeat { text.size } else { 0 })
        is_repeat = true
        added.push(Option {
          spellings: [Spelling { name, argument: none }],
          description: text,
          is_added: true,
        })
      }
    }
  }

  added
}

fn negated(name: Str) -> Text? { "{prefix}{try name.strip_prefix("--")}" }

// Returns the whole names that start with --no-, less those in an example or a cross-reference.
fn names_in(sentence: [Glyph]) -> List<Quote> {
  claim every name in result { name.is_in(sentence) }

  if not has_text(sentence, prefix) { return [] }
  in_mention = mentions.in_mentions(sentence)
  var found = List<Quote>(), at = 0
  while at < sentence.size {
    before = char_at(sentence, at - 1)
    if before == '-' or is_alphanumeric(before) or not has_text_at(sentence, at, prefix) {
      at += 1
      continue
    }

    end = names.end_in_any_font(sentence, at)
    if not in_mention[at] and not mentions.is_of_another_page(sentence, end) {
      found.push(glyphs.quote(sentence[at..end]))
    }

    at = end
  }

  found
}
