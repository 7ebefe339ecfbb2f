// Tells the examples and the cross-references inside a sentence from what it says itself.
import ./cues
import ./glyphs { Glyph, char_at, has_text_at, is_alphanumeric }
import ./labels { names_another_page }

// An example or a reference, whose opening words end at `start` inside `depth` parentheses.
data Mention { start: Int, depth: Int, ends_at_comma: Bool }

// Says for each position whether it comes after words such as "for example" or "see also". Those
// reach to a semicolon, or the end of their parentheses.
pub fn in_mentions(sentence: [Glyph]) -> List<Bool> {
  var marks = List<Bool>(), open: Mention? = none, depth = 0, before = ';'
  for at, glyph in sentence {
    if open is some(mention) and depth == mention.depth {
      is_at_comma = glyph.char == ',' and mention.ends_at_comma and at > mention.start
      if is_at_comma or glyph.char is ';' | ')' { open = none }
    }

    if open is none { open = mention_at(sentence, at, before, depth) }
    marks.push(open is not none)
    if glyph.char == '(' { depth += 1 } else if glyph.char == ')' and depth > 0 { depth -= 1 }
    if glyph.char != ' ' { before = glyph.char }
  }

  marks
}

// `before` is the last character that isn't a space. An example in mid-clause ends at a comma, as
// in "Old terminals, such as the VT100, need --no-color".
fn mention_at(sentence: [Glyph], at: Int, before: Char, depth: Int) -> Mention? {
  if char_at(sentence, at - 1) is not ' ' | '(' { return none }
  if cue_end(sentence, at, cues.examples_in_sentence) is some(start) {
    return Mention { start, depth, ends_at_comma: before is not ';' | '(' }
  }

  opening = if before is ';' | '(' | ',' {
    cue_end(sentence, at, cues.reference_verbs)
  } else {
    none
  }

  Mention {
    start: try (opening else cue_end(sentence, at, cues.references_in_sentence)),
    depth,
    ends_at_comma: false,
  }
}

fn cue_end(sentence: [Glyph], at: Int, phrases: [Text]) -> Int? {
  cue = try phrases.first_where(each => has_words_at(sentence, at, each))
  at + cue.size
}

fn has_words_at(sentence: [Glyph], at: Int, words: Str) -> Bool {
  for offset, byte in words.bytes {
    if char_at(sentence, at + offset).lower_ascii() != Char(byte) { return false }
  }

  next = char_at(sentence, at + words.size)
  not is_alphanumeric(next) and next != '-'
}

const page_links: List<Text> =
  ["of", "in", "dari", "di", "pada"].flat_map(word => [" {word} ", " option {word} "])

// Whether the name that ends here is another page's, as in "--no-tags of git-fetch(1)".
pub fn is_of_another_page(sentence: [Glyph], name_end: Int) -> Bool {
  end = if char_at(sentence, name_end) is '"' | '\'' | '`' | '”' | '’' {
    name_end + 1
  } else {
    name_end
  }

  link = page_links.first_where(each => has_text_at(sentence, end, each)) else return false
  rest = sentence[min(end + link.size, sentence.size)..]
  names_another_page(rest[..rest.find_where(glyph => glyph.char == ' ') else rest.size])
}
