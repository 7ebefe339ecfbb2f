// Text as a page's reader sees it, where each character remembers its font and its source line.
import unicode

// Bold italic counts as italic, since pages use it for a placeholder inside bold text.
pub type Font = roman | bold | italic

pub data Glyph { char: Char, font: Font, line: Int }

// Some words of the page, and the source line that they start on.
pub data Quote { text: Text, line: Int }

// The quote's first character is in the text, on the line that the quote names.
pub spec fn Quote.starts_in(self, text: [Glyph]) -> Bool {
  any glyph in text {
    glyph.line == @line and @text.char_list().first() == glyph.char
  }
}

pub spec fn is_within(part: [Glyph], whole: [Glyph]) -> Bool {
  every glyph in part { whole.has(glyph) }
}

// The part is one unbroken stretch of the whole.
pub spec fn is_part_of(part: [Glyph], whole: [Glyph]) -> Bool {
  any start in 0..whole.size - part.size + 1 { whole[start..start + part.size] == part }
}

// All of the quote is in the text, letter for letter, and starts on the line that it names.
pub spec fn Quote.is_in(self, text: [Glyph]) -> Bool {
  any start in 0..text.size {
    text[start].line == @line
      and every offset, char in @text.char_list() { text.get(start + offset)?.char == char }
  }
}

pub proof fn part_of_part(inner: [Glyph], part: [Glyph], whole: [Glyph]) {
  require is_part_of(inner, part), is_part_of(part, whole)
  claim is_part_of(inner, whole)

  prove every outer in 0..whole.size - part.size + 1 {
    every start in 0..part.size - inner.size + 1 {
      if whole[outer..outer + part.size] == part and part[start..start + inner.size] == inner {
        is_part_of(inner, whole)
      }
    }
  } by {
    is_part_at(inner, whole, outer + start)
  }
}

proof fn is_part_at(part: [Glyph], whole: [Glyph], start: Int) {
  require 0 <= start <= whole.size - part.size, whole[start..start + part.size] == part
  claim is_part_of(part, whole)
}

pub proof fn in_whole(quote: Quote, part: [Glyph], whole: [Glyph]) {
  require quote.is_in(part), is_part_of(part, whole)
  claim quote.is_in(whole)
}

pub fn text_of(glyphs: [Glyph]) -> Text {
  claim result.char_list() == glyphs.map(glyph => glyph.char)

  var text = ""
  for glyph in glyphs { text.push_char(glyph.char) }
  text
}

pub fn quote(glyphs: [Glyph]) -> Quote {
  require glyphs.size > 0
  claim result.text.char_list() == glyphs.map(glyph => glyph.char)
  claim result.line == glyphs[0].line

  Quote { text: text_of(glyphs), line: glyphs[0].line }
}

// Keeps the first quote of each text.
pub fn without_repeats(quotes: [Quote]) -> List<Quote> {
  claim every given in quotes {
    any kept in result { kept.text == given.text }
  }

  claim every kept in result { quotes.has(kept) }

  var seen = Set<Text>(), found = List<Quote>()
  for given in quotes {
    invariant every text in seen {
      any kept in found { kept.text == text }
    }

    if not seen.has(given.text) { found.push(given) }
    seen.add(given.text)
  }

  found
}

pub fn trimmed(glyphs: [Glyph]) -> [Glyph] {
  first = glyphs.find_where(glyph => glyph.char != ' ') else return glyphs[..0]
  last = glyphs.find_last_where(glyph => glyph.char != ' ') else panic("there's a first")
  glyphs[first..last + 1]
}

// Text is read as if it had spaces all around it.
pub fn char_at(glyphs: [Glyph], at: Int) -> Char {
  if 0 <= at < glyphs.size { glyphs[at].char } else { ' ' }
}

pub fn has_text_at(glyphs: [Glyph], at: Int, text: Str) -> Bool {
  claim if result {
    every offset, char in text.char_list() { char is ' ' or glyphs.get(at + offset)?.char == char }
  }

  var next = at
  for char in text.chars {
    if char_at(glyphs, next) != char { return false }
    next += 1
  }

  true
}

// Whether the text is anywhere among the glyphs. Its first character has to be ASCII.
pub fn has_text(glyphs: [Glyph], text: Str) -> Bool {
  first = Char(text[0])
  for at, glyph in glyphs {
    if glyph.char == first and has_text_at(glyphs, at, text) { return true }
  }

  false
}

pub fn has_char(glyphs: [Glyph], char: Char) -> Bool { glyphs.any(glyph => glyph.char == char) }
pub fn is_alphanumeric(char: Char) -> Bool { unicode.is_letter(char) or char.is_digit() }

// Whether a name or a value could go on through the character at `at`, as tls1.2 does through its
// dot.
pub fn continues_word(glyphs: [Glyph], at: Int) -> Bool {
  char = char_at(glyphs, at)
  is_alphanumeric(char)
    or char is '-' | '_' | '+'
    or (char == '.' and is_alphanumeric(char_at(glyphs, at + 1)))
}

// Whether there's a capital letter and no small one, as in FILE.
pub fn is_capitals(glyphs: [Glyph]) -> Bool {
  glyphs.any(each => unicode.is_upper(each.char))
    and not glyphs.any(each => unicode.is_lower(each.char))
}

// How many brackets are open after `char`.
pub fn depth_after(depth: Int, char: Char) -> Int {
  if char is '[' | '{' | '(' | '<' { return depth + 1 }
  if char is ']' | '}' | ')' | '>' and depth > 0 { depth - 1 } else { depth }
}

// How many of the brackets from `start` on are open before `at`.
pub spec fn depth_at(glyphs: [Glyph], start: Int, at: Int) -> Int {
  decreases at - start

  if at <= start { return 0 }
  depth = depth_at(glyphs, start, at - 1)
  char = glyphs.get(at - 1)?.char else ' '
  if char is '[' | '{' | '(' | '<' { return depth + 1 }
  if char is ']' | '}' | ')' | '>' and depth > 0 { depth - 1 } else { depth }
}

// Returns where the first match from `start` on is, leaving out any that's inside brackets.
pub fn find_outside_brackets(glyphs: [Glyph], start: Int, matches: fn(Int) -> Bool) -> Int? {
  var depth = 0
  for at in start..glyphs.size {
    // This ties the count to the depth that callers' claims speak of.
    invariant depth == depth_at(glyphs, start, at)

    if depth == 0 and matches(at) { return at }
    depth = depth_after(depth, glyphs[at].char)
  }

  none
}

// Returns what's inside, if the text is one pair of these brackets.
pub fn inside(glyphs: [Glyph], open: Char, close: Char) -> [Glyph]? {
  [first, .., last] = glyphs else return none
  is_one_pair = find_outside_brackets(glyphs, 0, at => at > 0) is none
  if first.char != open or last.char != close or not is_one_pair { return none }
  glyphs[1..glyphs.size - 1]
}

pub fn after_spaces(text: [Glyph], start: Size) -> Size {
  var at = start
  while at < text.size and text[at].char == ' ' { at += 1 }
  at
}
