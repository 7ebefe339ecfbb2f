// Reads the argument that follows a name, such as "[=WHEN]" or " FILE", and tells it from prose.
import ./glyphs {
  Glyph, char_at, find_outside_brackets, has_text_at, inside, is_alphanumeric, is_capitals, text_of,
  trimmed,
}
import ./separators { is_punctuation, size_without_punctuation, without_separator }
import ./spellings { Argument, Joint }
import ./tails { Tail, is_aside }
import ./values

// The line is that of the first character of the argument's name, or if it has none, one of the
// text's.
pub spec fn is_line_of(line: Int, written: [Glyph], text: [Glyph]) -> Bool {
  (any glyph in text { glyph.line == line })
    and (every glyph in written { text.has(glyph) })
    and (written.is_empty() or line == written[0].line)
}

// The argument is in the text, and isn't in the punctuation at its end.
pub spec fn is_read_from(argument: Argument, text: [Glyph]) -> Bool {
  is_line_of(argument.line, argument.written, text) and every glyph in argument.written {
    any at in 0..text.size {
      text[at] == glyph and any later in at..text.size { not is_punctuation(text[later]) }
    }
  }
}

// Returns the tail's argument, and where any prose starts in it.
pub fn read_tail(tail: Tail) -> (Argument?, Int?) {
  claim if result.0 is some(argument) { is_read_from(argument, tail.text) }

  positions = tail.kept_positions()
  kept = positions.map(at => tail.text[at])
  rest = if tail.is_last { kept[..] } else { without_separator(kept) }
  size = argument_size(rest)
  prose = trimmed(rest[size..])
  (
    parse(tail.before_other_ways(rest[..size])),
    if prose.is_empty() or is_aside(prose) { none } else { positions[size] },
  )
}

// Returns how much of the text after a name is its argument, and not prose.
fn argument_size(rest: [Glyph]) -> Int {
  in_quotes = quoted_positions(rest)
  var size = word_end(rest, 0, in_quotes)
  var plain_end = size, plain_words = 0
  while plain_end < rest.size {
    start = plain_end + 1
    end = word_end(rest, start, in_quotes)
    word = rest[start..end]
    if is_aside(word) { break }
    if is_referring_word(word) { return size }
    if is_placeholder(word) {
      if plain_words == 0 { size = end }
    } else if not word.is_empty() {
      plain_words += 1
    }

    plain_end = end
  }

  // With no font to tell by, a word or two is an argument, and more is prose.
  if plain_words <= 2 { plain_end } else { size }
}

// Says for each position whether it's between a quote that starts an argument and the next.
pub fn quoted_positions(text: [Glyph]) -> List<Bool> {
  var in_quotes = List.filled(text.size, false), open: Int? = none
  for at, glyph in text {
    if open is some(start) {
      if glyph.char is not '"' | '\'' | '”' | '’' { continue }
      for inner in start..at { in_quotes[inner] = true }
      open = none
    } else if glyph.char is '"' | '\'' | '“' | '‘' and char_at(text, at - 1) is ' ' | '=' {
      open = at
    }
  }

  in_quotes
}

fn word_end(text: [Glyph], start: Int, in_quotes: [Bool]) -> Int {
  find_outside_brackets(text, start, at => text[at].char == ' ' and not in_quotes[at])
    else text.size
}

fn is_referring_word(word: [Glyph]) -> Bool {
  text_of(word).lower_ascii() is "see" | "implies" | "like" | "as" | "is" | "of" | "lihat"
    | "seperti"
}

fn is_placeholder(word: [Glyph]) -> Bool {
  word.any(glyph => glyph.font == :italic or glyph.char is '<' | '[' | '{' | '|' | '=')
    or (word.size > 1 and is_capitals(word))
}

// Reads the text after a name, such as "[=WHEN]" or " FILE".
pub fn parse(text: [Glyph]) -> Argument? {
  claim if result is some(argument) { is_read_from(argument, text) }

  unpunctuated = text[..size_without_punctuation(text)]
  whole = without_preset_choice(trimmed(before_operands(unpunctuated)))
  var written = whole[..]
  var line = (try written.first()).line
  var joint: Joint = if text[0].char == ' ' { :separate } else { :attached }
  var is_optional = is_all_in_square_brackets(written)
  if inside(written, '[', ']') is some(optional) {
    if optional is [first, ..] and first.char == ' ' { joint = :separate }
    written = trimmed(optional)
  }

  if written is [first, ..] and first.char == '=' {
    joint = :equals
    written = trimmed(written[1..])
    if inside(written, '[', ']') is some(optional) and not is_optional {
      is_optional = true
      written = trimmed(optional)
    }
  } else if not written.any(glyph => is_alphanumeric(glyph.char) or glyph.char == '#') {
    return none
  }

  // A preset choice may also be inside an optional argument's brackets.
  name = without_preset_choice(written)
  prove glyphs.is_within(name, unpunctuated)
  if name.first() is some(first) { line = first.line }
  Argument { written: Frozen.of(name), line, joint, is_optional }
}

// Drops the "[yes]" of "no|yes [yes]", which only says which choice is preset.
fn without_preset_choice(text: [Glyph]) -> List<Glyph> {
  claim glyphs.is_within(result, text)

  var kept = List<Glyph>(), before = text[..0], start = 0
  while start < text.size {
    end = find_outside_brackets(text, start, at => at > start and starts_gap(text, at))
      else text.size
    word = trimmed(text[start..end])
    if not is_preset_choice(word, after: before) { kept.extend(text[start..end]) }
    before = word
    start = end
  }

  kept
}

// The spaces around a bar don't part two words.
fn starts_gap(text: [Glyph], at: Int) -> Bool {
  text[at].char == ' ' and char_at(text, at - 1) is not ' ' | '|' and char_at(text, at + 1) != '|'
}

fn is_preset_choice(word: [Glyph], after: [Glyph]) -> Bool {
  value = text_of(trimmed(inside(word, '[', ']') else return false))
  written = if char_at(after, 0) == '=' { after[1..] } else { after }
  listed = values.alternatives_in(inside(written, '[', ']') else written)
  listed.size >= 2 and listed.any(each => text_of(each) == value)
}

// In "--reflog[=<n>] [<ref>]", nothing after the space is the option's.
fn before_operands(text: [Glyph]) -> [Glyph] {
  claim result.is_prefix_of(text)

  if not has_text_at(text, 0, "[=") { return text }
  text[..find_outside_brackets(text, 0, at => text[at].char == ' ') else text.size]
}

fn is_all_in_square_brackets(text: [Glyph]) -> Bool {
  char_at(text, 0) == '['
    and find_outside_brackets(text, 0, at => text[at].char is not '[' | ' ' | '.') is none
}
