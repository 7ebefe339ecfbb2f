// The punctuation and the words that set a label's spellings apart, as in "-a, -b or --all".
import ./glyphs { Glyph, char_at, has_text_at, trimmed }

// The claims have a list of their own, so that a slip in `is_separator` can't change them too.
pub spec fn is_punctuation(glyph: Glyph) -> Bool { glyph.char is ' ' | ',' | '|' | '/' | ';' }

pub fn is_separator(char: Char) -> Bool { char is ' ' | ',' | '|' | '/' | ';' }

// These may also come between an argument's values, as in "1|0|-1".
pub fn is_list_separator(char: Char) -> Bool { char is ',' | '|' }

pub fn follows_separator(text: [Glyph], at: Int) -> Bool { is_separator(char_at(text, at - 1)) }

const or_words: List<Text> = [" or", " OR", " and/or", " atau", " dan/atau"]

// Before a comma, one of these is part of the argument, as in "--copy from to, -c".
const linking_words: List<Text> = [" and", " &", " to", " through", " dan", " sampai", " hingga"]

// Drops the punctuation and the word that set off whatever comes after the text.
pub fn without_separator(text: [Glyph]) -> [Glyph] {
  claim result.is_prefix_of(text)

  size = size_without_punctuation(text)
  is_linked = trimmed(text[size..]).is_empty()
  word = last_word(text[..size], or_words)
    else (if is_linked { last_word(text[..size], linking_words) } else { none })
  text[..size_without_punctuation(text[..word else size])]
}

pub fn without_final_or(text: [Glyph]) -> [Glyph] {
  text[..last_word(text, or_words) else text.size]
}

// Returns where the last word starts, if it's one of these.
fn last_word(text: [Glyph], words: [Text]) -> Size? {
  word = try words.first_where(
    each => each.size <= text.size and has_text_at(text, text.size - each.size, each)
  )
  text.size - word.size
}

pub fn size_without_punctuation(text: [Glyph]) -> Int {
  last = text.find_last_where(glyph => not is_separator(glyph.char)) else return 0
  last + 1
}

pub fn separator_before(text: [Glyph], at: Int) -> [Glyph] {
  if at > 0 and follows_separator(text, at) {
    text[without_separator(text[..at]).size..at]
  } else {
    text[..0]
  }
}

// Without a space after it, the comma of "-Wl,option" or the slash of "-perm /mode" is typed.
pub fn starts_with_separator(text: [Glyph]) -> Bool {
  start = text.find_where(glyph => glyph.char != ' ') else return false
  if text[0].char == '|' or has_text_at(text, 0, "..-") or has_text_at(text, 0, "...-") {
    return true
  }

  if is_separator(text[start].char) { return char_at(text, start + 1) == ' ' }
  or_words.any(word => start > 0 and has_text_at(text, start - 1, "{word} "))
}
