// Adds the --no- options that have no label, but are named in the description of their opposite.
import ./budget { Budget }
import ./compare
import ./glyphs { Glyph, Quote, char_at, has_text_at, is_alphanumeric }
import ./layout { Block }
import ./mentions
import ./names
import ./options { Option }
import ./tags { Spelling }
import ./wording { one_line, sentences }

const prefix = "--no-"

// `descriptions` has the text below each option's label.
pub fn add(take table: List<Option>, descriptions: [[Block]], edit budget: Budget) -> List<Option> {
  require descriptions.size == table.size

  var known = compare.defined_names(table), rows = List<Option>()
  for at, option in take table {
    added = named_in(descriptions[at], option, edit known, edit budget)
    rows.push(option)
    rows.append(added)
  }

  rows
}

// One long sentence may name many, so each copy of it counts among the findings.
fn named_in(
  description: [Block],
  option: Option,
  edit known: Set<Text>,
  edit budget: Budget,
) -> List<Option> {
  if not description.any(block => has_prefix(block.text)) { return [] }
  wanted = Set.of(option.spellings.filter_map(spelling => negated(spelling.name.text)))
  var added = List<Option>()
  for at in mentions.own_paragraphs(description) {
    for sentence in sentences(description[at].text) {
      for name in names_in(sentence) {
        if not wanted.has(name.text) or known.has(name.text) { continue }
        known.add(name.text)
        text = one_line(sentence)
        budget.spend(name.text.size + text.size)
        added.push(Option {
          spellings: [Spelling { name, argument: none }],
          description: text,
          is_added: true,
        })
      }
    }
  }

  added
}

fn negated(name: Str) -> Text? { "{prefix}{try name.strip_prefix("--")}" }

fn has_prefix(text: [Glyph]) -> Bool {
  for at, glyph in text {
    if glyph.char == '-' and has_text_at(text, at, prefix) { return true }
  }

  false
}

// Returns the whole names that start with --no-, less those in an example or a cross-reference.
fn names_in(sentence: [Glyph]) -> List<Quote> {
  if not has_prefix(sentence) { return [] }
  in_aside = mentions.in_asides(sentence)
  var found = List<Quote>(), at = 0
  while at < sentence.size {
    before = char_at(sentence, at - 1)
    if before == '-' or is_alphanumeric(before) or not has_text_at(sentence, at, prefix) {
      at += 1
      continue
    }

    end = names.end_in_any_font(sentence, at)
    if not in_aside[at] and not mentions.is_of_another_page(sentence, end) {
      found.push(glyphs.quote(sentence[at..end]))
    }

    at = end
  }

  found
}
