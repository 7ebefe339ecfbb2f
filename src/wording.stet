// Sentences and words, in English or Indonesian.
import unicode
import ./glyphs { Glyph, char_at, has_text_at, is_alphanumeric, is_part_of, is_within, trimmed }
import ./names

// Each sentence keeps its full stop.
pub fn sentences(text: [Glyph]) -> List<[Glyph]> {
  claim every sentence in result { is_within(sentence, text) }
  claim every sentence in result { is_part_of(sentence, text) }

  var found = List<[Glyph]>(), start = 0
  for at in 0..text.size {
    if at == text.size - 1 or ends_sentence(text, at) {
      found.push(trimmed(text[start..at + 1]))
      start = at + 1
    }
  }

  found
}

pub fn last_sentence_start(text: [Glyph]) -> Size {
  for at in reverse 0..text.size - 1 {
    if ends_sentence(text, at) { return at + 1 }
  }

  0
}

// Returns the text with one space between its words.
pub fn one_line(text: [Glyph]) -> Text { glyphs.text_of(text).words().list().join(" ") }

const abbreviations: List<Text> = ["e.g.", "E.g.", "i.e.", "I.e.", " vs.", " cf.", " mis.", "..."]

fn ends_sentence(text: [Glyph], at: Int) -> Bool {
  text[at].char == '.'
    and char_at(text, at + 1) == ' '
    and char_at(text, at - 1) != ' '
    and not abbreviations.any(word => has_text_at(text, at + 1 - word.size, word))
}

// The words of some text in lower case, with one space around each and no punctuation.
pub type Words { spaced: Text }

// Leaves out whatever is in parentheses. An option's name keeps its hyphens, so that --example is a
// word of its own.
pub fn Words.new(text: [Glyph]) -> Words {
  var spaced = "", depth = 0, is_in_name = false
  spaced.reserve(text.size + 2)
  spaced.push(' ')
  for at, glyph in text {
    if char_at(text, at - 1) == ' ' {
      is_in_name = glyph.char == '-' and names.name_end(text, at) is not none
    }

    if glyph.char == '(' { depth += 1 }
    if depth == 0 and glyph.char is 'a'..='z' {
      spaced.push_char(glyph.char)  // Most characters are these, which need no Unicode tables.
    } else if depth == 0 and (is_alphanumeric(glyph.char) or (is_in_name and glyph.char == '-')) {
      spaced.push_char(unicode.lower_char(glyph.char))
    } else if not spaced.ends_with(" ") {
      spaced.push(' ')
    }

    if glyph.char == ')' and depth > 0 { depth -= 1 }
  }

  if not spaced.ends_with(" ") { spaced.push(' ') }
  Words { spaced }
}

// The first search spares building a text for each phrase.
pub fn Words.has_any(self, phrases: [Text]) -> Bool {
  phrases.any(phrase => @spaced.contains(phrase) and @spaced.contains(" {phrase} "))
}

pub fn Words.starts_with_any(self, phrases: [Text]) -> Bool {
  phrases.any(phrase => @spaced[1..].strip_prefix(phrase) is some(rest) and rest.starts_with(" "))
}

pub fn Words.ends_with_any(self, phrases: [Text]) -> Bool {
  phrases.any(
    phrase => @spaced.trim_end().strip_suffix(phrase) is some(rest) and rest.ends_with(" ")
  )
}

pub fn Words.is_any(self, phrases: [Text]) -> Bool { phrases.has(@spaced.trim()) }
