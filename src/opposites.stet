// Adds the --no- options that have no label, but are named in the description of their opposite.
import ./blocks { Block, has_in_filled_text }
import ./budget { Budget }
import ./compare
import ./glyphs { Glyph, Quote, char_at, has_text_at, is_alphanumeric }
import ./mentions
import ./names
import ./options { Option }
import ./tags { Spelling }
import ./wording { one_line, sentences }

const prefix = "--no-"

// The row is just one spelling, which is in these blocks letter for letter.
pub spec fn is_named_in(blocks: [Block], row: Option) -> Bool {
  row.choices.is_empty()
    and row.spellings is [only]
    and only.argument is none
    and has_in_filled_text(blocks, only.name)
}

spec fn negates(row: Option, option: Option) -> Bool {
  row.spellings is [only] and any own in option.spellings {
    own.name.text.starts_with("--")
      and only.name.text.bytes == "--no-".bytes + own.name.text.bytes[2..]
  }
}

spec fn is_added_for(option: Option, description: [Block], row: Option) -> Bool {
  row.is_added and negates(row, option) and is_named_in(description, row)
}

spec fn is_new(row: Option, known: Set<Text>) -> Bool {
  every spelling in row.spellings { not known.has(spelling.name.text) }
}

// `descriptions` has the text below each option's label.
pub fn add(take table: List<Option>, descriptions: [[Block]], edit budget: Budget) -> List<Option> {
  require descriptions.size == table.size
  proved require every option in table { not option.is_added }

  // The table's own options stay as they are, in their order.
  claim if succeeds { result.filter(row => not row.is_added) == old table }

  claim if succeeds {
    every row in result {
      (old table).has(row)
        or any at, option in old table { is_added_for(option, descriptions[at], row) }
    }
  }

  // Nothing is added that the table has already.
  claim if succeeds {
    every row in result {
      if row.is_added {
        every spelling in row.spellings { not compare.defines(old table, spelling.name.text) }
      }
    }
  }

  var known = compare.defined_names(table), rows = List<Option>()
  for at, option in take table {
    invariant rows.filter(row => not row.is_added) == (old table)[..at]
    invariant every name: Text {
      if compare.defines(old table, name) { known.has(name) }
    }

    added = named_in(descriptions[at], option, edit known, edit budget)
    rows.push(option)
    rows.append(added)
  }

  rows
}

// One long sentence may name many, so each further copy of it counts among the findings.
fn named_in(
  description: [Block],
  option: Option,
  edit known: Set<Text>,
  edit budget: Budget,
) -> List<Option> {
  claim if succeeds {
    every row in result {
      is_added_for(option, description, row) and is_new(row, old known)
    }
  }

  claim every name in old known { known.has(name) }

  if not description.any(block => has_prefix(block.text)) { return [] }
  wanted = Set.of(option.spellings.filter_map(spelling => negated(spelling.name.text)))
  var added = List<Option>()
  for at in mentions.own_paragraphs(description) {
    invariant every row in added {
      is_added_for(option, description, row) and is_new(row, old known)
    }

    invariant every text in old known { known.has(text) }

    for sentence in sentences(description[at].text) {
      invariant every row in added {
        is_added_for(option, description, row) and is_new(row, old known)
      }

      invariant every text in old known { known.has(text) }

      var is_repeat = false
      for name in names_in(sentence) {
        invariant every row in added {
          is_added_for(option, description, row) and is_new(row, old known)
        }

        invariant every text in old known { known.has(text) }

        if not wanted.has(name.text) or known.has(name.text) { continue }
        proof glyphs.in_whole(name, sentence, description[at].text)
        known.add(name.text)
        text = one_line(sentence)
        budget.spend(name.text.size + if is_repeat { text.size } else { 0 })
        is_repeat = true
        added.push(Option {
          spellings: [Spelling { name, argument: none }],
          description: text,
          is_added: true,
        })
      }
    }
  }

  added
}

fn negated(name: Str) -> Text? { "{prefix}{try name.strip_prefix("--")}" }

fn has_prefix(text: [Glyph]) -> Bool {
  for at, glyph in text {
    if glyph.char == '-' and has_text_at(text, at, prefix) { return true }
  }

  false
}

// Returns the whole names that start with --no-, less those in an example or a cross-reference.
fn names_in(sentence: [Glyph]) -> List<Quote> {
  claim every name in result { name.is_in(sentence) }

  if not has_prefix(sentence) { return [] }
  in_aside = mentions.in_asides(sentence)
  var found = List<Quote>(), at = 0
  while at < sentence.size {
    before = char_at(sentence, at - 1)
    if before == '-' or is_alphanumeric(before) or not has_text_at(sentence, at, prefix) {
      at += 1
      continue
    }

    end = names.end_in_any_font(sentence, at)
    if not in_aside[at] and not mentions.is_of_another_page(sentence, end) {
      found.push(glyphs.quote(sentence[at..end]))
    }

    at = end
  }

  found
}
