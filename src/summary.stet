// Reads which options a page's usage summary shows, and with what arguments.
import ./arguments
import ./blocks { Block }
import ./glyphs { Glyph, Quote, after_spaces, char_at, depth_after, is_alphanumeric, text_of }
import ./names { name_end }
import ./rows { Option }
import ./separators
import ./spellings { Argument }
import ./wording { Words }

// In "-o FILE" outside brackets, or in "(-c | -C) FILE", the FILE may or may not be the option's.
pub type Shown = no_argument | unclear | argument(Argument)

// One place where the summary shows an option.
pub data Use { name: Quote, shown: Shown }

// `has_catch_all` says that a word such as [OPTIONS] stands for the options that aren't shown.
pub data Summary { uses: List<Use>, has_catch_all: Bool }

// Only the table can tell the value in [--level=1|0|-1] from the option in [-m a|b|-c].
pub fn read(blocks: [Block], table: [Option]) -> Summary {
  var text = List<Glyph>()
  for block in blocks {
    if text.last() is some(last) { text.push(Glyph { ..last, char: ' ' }) }
    text.extend(block.text)
  }

  by_name = hyphenated_values(table)
  var uses = List<Use>(), others = List<Glyph>(), at = 0, depth = 0
  var values: read Set<Text>? = none  // Those of the last option, as far as the next bracket.
  while at < text.size {
    if option_end(text, at) is some(end) {
      word = text_of(text[at..end])
      if values is some(own) and own.has(word) {
        at = end
        continue
      }

      values = by_name.get(word)
      (shown, after) = read_shown(text, end, is_bracketed: depth > 0)
      for index, name in names.spellings_of(text[at..end]) {
        uses.push(Use { name, shown: if index == 0 { shown } else { :unclear } })
      }

      for glyph in text[end..after] { depth = depth_after(depth, glyph.char) }
      at = after
      continue
    }

    if text[at].char is '[' | ']' { values = none }
    others.push(if text[at].char is '(' | ')' { Glyph { ..text[at], char: ' ' } } else { text[at] })
    depth = depth_after(depth, text[at].char)
    at += 1
  }

  named = uses.filter(use => use.name.text is not "-option" | "-options")
  Summary {
    uses: named,
    has_catch_all: named.size < uses.size or Words(others).has_any(catch_alls),
  }
}

// Returns the words in each spelling's arguments that could be taken for options.
fn hyphenated_values(table: [Option]) -> Map<Text, Set<Text>> {
  var by_name = Map<Text, Set<Text>>()
  for option in table {
    for spelling in option.spellings {
      argument = spelling.argument else continue
      var words = List<Text>()
      for at in 0..argument.written.size {
        end = option_end(argument.written, at) else continue
        words.push(text_of(argument.written[at..end]))
      }

      if not words.is_empty() {
        by_name.get_or_insert(spelling.name.text, Set()).extend(words)
      }
    }
  }

  by_name
}

const catch_alls: List<Text> = [
  "option", "options", "opts", "flag", "flags", "switches", "opsi", "pilihan",
]

fn option_end(text: [Glyph], at: Size) -> Size? {
  before = char_at(text, at - 1)
  is_enclosed = (before == '<' or is_quote(before)) and not char_at(text, at + 1).is_digit()
  if before is not ' ' | '[' | '{' | '(' | '|' | ',' | '/' and not is_enclosed { return none }
  var end = try name_end(text, at)

  // A bundle such as -d?V may have a question mark among its letters.
  if char_at(text, end) == '?' or text[end - 1].char == '?' {
    while char_at(text, end) == '?' or is_alphanumeric(char_at(text, end)) { end += 1 }
  }

  end
}

fn is_quote(char: Char) -> Bool { char is '"' | '\'' | '`' | '“' | '”' | '‘' | '’' }

// Returns what the summary shows after the name that ends at `start`, and where that ends.
fn read_shown(text: [Glyph], start: Size, is_bracketed: Bool) -> (Shown, Size) {
  next = after_spaces(text, start)
  if char_at(text, next) == ']' { return (:no_argument, start) }
  if next > start and not is_bracketed { return (:unclear, start) }
  end = end_of_word(text, next) else return (:unclear, start)
  is_before_option = char_at(text, end) == ' ' and char_at(text, end + 1) == '-'
  written = if is_before_option {
    separators.without_separator(text[start..end])
  } else {
    text[start..end]
  }

  argument = arguments.parse(written) else return (:unclear, start)
  (:argument(argument), end)
}

// Returns none if the word has an option in it, as the one after -a in [-a [-b]] does. A bar ends a
// word only if an option or a space follows, so that on|off is one word. A quote that the word
// didn't open is around the whole option.
fn end_of_word(text: [Glyph], start: Size) -> Size? {
  var depth = 0, open_angles = 0, has_quote = false
  for at in start..text.size {
    char = text[at].char
    if option_end(text, at) is not none { return none }
    is_between_options =
      char is '|' | ',' | '/' and (at == start or char_at(text, at + 1) is '-' | ' ')
    if depth == 0 and (is_between_options or char is ' ' | ']' | '}' | ')' | '>') { return at }
    if depth == 0 and is_quote(char) {
      if not has_quote and char_at(text, at + 1) == ' ' { return at }
      has_quote = true
    }

    if char == '<' { open_angles += 1 } else if char == '>' and open_angles > 0 { open_angles -= 1 }
    if char == ']' and depth == open_angles { return none }  // A < was never closed.
    depth = depth_after(depth, char)
  }

  text.size
}
