// Turns a line of roff, with its backslash escapes, into glyphs.
import ./glyphs { Font, Glyph }
import ./source { breaks, count_breaks, on_one_line }

// A page's strings or macros grow far beyond what any real page needs.
pub data Runaway {}

// How many bytes a page's own strings and macros may add up to. A few lines that each double the
// one before would otherwise fill the memory.
const max_expansion_bytes = 8 << 20

// The state that carries over from one line of a page to the next.
pub type Typesetter {
  font: Font = :roman,
  previous_font: Font = :roman,
  strings: Map<Text, Text>,
  translations: Map<Char, Char> = Map(),
  expanded_bytes: Int = 0,
  // Whether the last text ended with \c, which joins it to the next with no space.
  pub is_joined: Bool = false,
}

pub fn Typesetter.new() -> Typesetter {
  Typesetter { strings: Map.of_pairs([("lq", "“"), ("rq", "”"), ("R", "®"), ("Tm", "™")]) }
}

// The strings in the value are read now, unless their backslash is doubled.
pub fn Typesetter.define(edit self, name: Str, value: Str, appends: Bool = false) {
  var text = "", rest = value
  while rest.next_char() is some(char) {
    if char != '\\' {
      text.push_char(char)
      continue
    }

    match rest.next_char() {
      some('*') => {
        used = @strings.get(read_name(edit rest)) else ""
        text.add(used)
        @count_expansion(used.size)
      }
      some('\n') => {}
      some('\\') | none => text.push('\\')
      some(escaped) => text.add("\\{escaped}")
    }
  }

  if appends { @strings.get_or_insert(name, "").add(text) } else { @strings[name] = text }
}

// Prints the first character of each pair as the second from now on, as `.tr` does.
pub fn Typesetter.translate(edit self, pairs: Str) {
  var known = replace(edit @translations, Map())
  for pair in @typeset(pairs, 0).chunks(2) {
    known[pair[0].char] = if pair.size == 2 { pair[1].char } else { ' ' }
  }

  @translations = known
}

pub fn Typesetter.count_expansion(edit self, bytes: Int) {
  @expanded_bytes += bytes
  if @expanded_bytes > max_expansion_bytes { fail Runaway {} }
}

pub fn Typesetter.select_font(edit self, name: Str) {
  font = if name is "" | "P" { @previous_font } else { font_named(name) }
  @previous_font = @font
  @font = font
}

fn font_named(name: Str) -> Font {
  if name is "2" | "4" or name.ends_with("I") { return :italic }
  if name == "3" or name.ends_with("B") { :bold } else { :roman }
}

// The glyph has the line of the character that it shows, or of the escape that it came from.
spec fn is_set_from(
  glyph: Glyph,
  text: [u8],
  first_line: Int,
  translations: Map<Char, Char>,
) -> Bool {
  any at in 0..text.size {
    glyph.line == first_line + breaks(text[..at])
      and (text[at] == '\\' or any char: Char {
        utf8_whole(text, at)
          and Int(char) == utf8_point(text, at)
          and glyph.char == plain_char(translations.get(char) else char)
      })
  }
}

pub spec fn is_printable_in(glyph: Glyph, text: [u8], first_line: Int) -> Bool {
  first_line <= glyph.line <= first_line + breaks(text) and not glyph.char.is_unsafe_to_print()
}

// `text` starts on `line`. It may go on to later lines, after a backslash and a newline.
pub fn Typesetter.typeset(edit self, text: Str, line: Int) -> List<Glyph> {
  claim if succeeds {
    every glyph in result {
      is_set_from(glyph, text, line, @translations) and is_printable_in(glyph, text, line)
    }
  }

  var out = List<Glyph>()
  @add_source(edit out, text, line) catch TooDeep(_) { fail Runaway {} }
  out
}

fn Typesetter.add_source(edit self, edit out: List<Glyph>, text: Str, first_line: Int)
    fails Runaway | TooDeep {
  max_depth 100
  claim identical(@translations, old @translations)
  claim if succeeds {
    every glyph in out {
      (old out).has(glyph)
        or (is_set_from(glyph, text, first_line, @translations)
          and is_printable_in(glyph, text, first_line))
    }
  }

  var rest = text, line = first_line
  while rest.next_char() is some(char) {
    invariant text.ends_with(rest)
      and line == first_line + breaks(text.bytes[..text.size - rest.size])
    invariant identical(@translations, old @translations)
    invariant every glyph in out {
      (old out).has(glyph)
        or (is_set_from(glyph, text, first_line, @translations)
          and is_printable_in(glyph, text, first_line))
    }

    if char != '\\' {
      if char == '\n' { line += 1 } else { @add_char(edit out, char, line) }
      continue
    }

    size_before = rest.size
    escaped = rest
    match read_escape(edit rest) {
      :char(shown) => @add_char(edit out, shown, line)
      :font(name) => @select_font(name)
      :string(name) => {
        value = on_one_line(@strings.get(name) else "")
        @count_expansion(value.size)
        @add_source(edit out, value, line)
      }
      :join => @is_joined = true
      :nothing => {}
    }

    line += count_breaks(escaped[..size_before - rest.size])
  }
}

fn Typesetter.add_char(edit self, edit out: List<Glyph>, char: Char, line: Int) {
  out.push(Glyph { char: plain_char(@translations.get(char) else char), font: @font, line })
}

// Dashes stay as they are, since there's no telling how many hyphens one stands for.
fn plain_char(char: Char) -> Char {
  claim not result.is_unsafe_to_print()
  claim if char is ' '..='~' { result == char }

  if char is '\u{2010}' | '\u{2011}' | '\u{2212}' { return '-' }
  if char is '\t' | '\u{a0}' { return ' ' }
  if char.is_unsafe_to_print() { '\u{fffd}' } else { char }
}

type Escape = char(Char) | font(Text) | string(Text) | join | nothing

// Reads what follows a backslash.
fn read_escape(edit rest: Str) -> Escape {
  claim (old rest).ends_with(rest)

  whole = rest
  kind = rest.next_char() else return :nothing
  match kind {
    'f' => return :font(read_name(edit rest))
    '*' => return :string(read_name(edit rest))
    'c' => return :join
    'e' | 'E' => return :char('\\')
    ' ' | '~' | '0' | 't' => return :char(' ')
    '(' | '[' => {
      rest = whole
      return :char(special_char(read_name(edit rest)))
    }
    'C' => return :char(special_char(read_delimited(edit rest)))
    'N' => return :char(char_numbered(read_delimited(edit rest), 10))
    'n' => {
      rest = rest.trim_start_chars(signs)
      _ = read_name(edit rest)
    }
    's' => skip_size(edit rest)
    'F' | 'g' | 'k' | 'm' | 'M' | 'V' | 'Y' | '$' => _ = read_name(edit rest)
    'A' | 'b' | 'B' | 'D' | 'h' | 'H' | 'l' | 'L' | 'o' | 'R' | 'S' | 'v' | 'w' | 'x' | 'X'
        | 'Z' => {
      _ = read_delimited(edit rest)
    }
    '&' | '|' | '^' | ',' | '/' | ':' | '%' | ')' | '{' | '}' | '\n' => {}
    'a' | 'd' | 'p' | 'r' | 'u' | 'z' => {}
    else => return :char(kind)
  }

  :nothing
}

const signs = ascii_set("+-")

// Reads a name in any of its three forms: x, (xx or [xxx].
fn read_name(edit rest: Str) -> Text {
  claim (old rest).ends_with(rest)

  if rest.strip_prefix("[") is some(inside) {
    (name, after) = inside.cut(']')
    rest = after else ""
    return name
  }

  is_pair = rest.starts_with("(")
  if is_pair { rest = rest[1..] }
  name = rest.first_chars(if is_pair { 2 } else { 1 })
  rest = rest[name.size..]
  name
}

// Reads text between two of the same character, such as '3n'.
pub fn read_delimited(edit rest: Str) -> Text {
  claim (old rest).ends_with(rest)

  while rest.strip_prefix("\\\n") is some(next_line) { rest = next_line }
  var text = ""
  delimiter = rest.next_char() else return text
  while rest.next_char() is some(char) and char != delimiter {
    text.push_char(char)
    if char == '\\' and rest.next_char() is some(escaped) { text.push_char(escaped) }
  }

  text
}

fn skip_size(edit rest: Str) {
  claim (old rest).ends_with(rest)

  unsigned = rest.trim_start_chars(signs)
  has_two_digits = unsigned.size == rest.size and rest.bytes is ['1'..='3', '0'..='9', ..]
  rest = if has_two_digits { unsigned[1..] } else { unsigned }
  _ = if rest.starts_with("'") { read_delimited(edit rest) } else { read_name(edit rest) }
}

fn char_numbered(digits: Str, radix: Int) -> Char {
  require 2 <= radix <= 36

  number = digits.parse_digits(radix) else return '\u{fffd}'
  code = u32.of(number) else return '\u{fffd}'
  Char.of(code) else '\u{fffd}'
}

// Each word is a special character's name, followed by the character.
const special_chars: Map<Text, Char> = special_char_table(
  "hy- mi- -- aq' dq\" ga` aa´ lq“ rq” oq‘ cq’ Fo« Fc» fo‹ fc› Bq„ bq‚ em— en– bu• ci○ sq□ ba| bv| "
    + "or| br| rs\\ sl/ ul_ ru_ ti~ ha^ a~~ a^^ at@ sh# Do$ pl+ eq= mu× di÷ +-± <=≤ >=≥ !=≠ ==≡ "
    + "->→ <-← ua↑ da↓ rA⇒ lA⇐ la< ra> lB[ rB] lC\{ rC} co© rg® tm™ de° sc§ dg† mcµ *mµ *pπ *WΩ "
    + "*** Eu€ eu€ Po£ ssß 'eé `eè 'aá `aà 'ií 'oó 'uú :aä :oö :uü :AÄ :OÖ :UÜ ~nñ ,cç"
)

fn special_char_table(words: Str) -> Map<Text, Char> {
  var chars = Map<Text, Char>()
  for word in words.words() {
    var name = word
    char = name.next_back() else panic("a word isn't empty")
    chars[name] = char
  }

  chars
}

fn special_char(name: Str) -> Char {
  if special_chars.get(name) is some(char) { return char }
  if name.strip_prefix("char") is some(digits) { return char_numbered(digits, 10) }
  if name.strip_prefix("u") is some(digits) { char_numbered(digits, 16) } else { '\u{fffd}' }
}
