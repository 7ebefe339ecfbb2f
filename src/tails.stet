// Finds a name's tail, which is the text between it and the label's next name, and tells the
// argument there from other ways of typing the option.
import ./glyphs {
  Glyph, after_spaces, char_at, depth_at, find_outside_brackets, has_char, has_text_at, inside,
  trimmed,
}
import ./names { looks_like_option, name_end, starts_form }
import ./separators {
  follows_separator, is_list_separator, is_separator, separator_before, size_without_punctuation,
  starts_with_separator, without_final_or, without_separator,
}

pub type Tail {
  pub readonly text: [Glyph],
  pub readonly is_last: Bool,
  // Where the argument starts, which is after the name's own bracket in "-f [ --file ] arg".
  start: Size = 0,
  // How much of the argument is known to be values, as all of "=1|0|-1" is. No hyphen there starts
  // an option.
  values_size: Int = 0,
}

// Such as the -1 of 1|0|-1, in an argument that starts at `start`.
spec fn is_further_value(text: [Glyph], start: Int, at: Int) -> Bool {
  char_at(text, at - 2) != ' '
    and char_at(text, at - 1) is ',' | '|'
    and char_at(text, at + 1) != '-'
    and any own in start..at - 1 { char_at(text, own) is ',' | '|' }
}

pub spec fn is_next_option(text: [Glyph], start: Int, at: Int) -> Bool {
  looks_like_option(text, at)
    and depth_at(text, start, at) == 0
    and not is_further_value(text, start, at)
}

// Returns the tail of the name from `name_start` to `end`. Its argument can't start before
// `argument_start`.
pub fn after_name(label: [Glyph], name_start: Size, end: Size, argument_start: Size) -> Tail {
  require name_start <= end <= argument_start
  claim end + result.text.size <= label.size and result.text == label[end..end + result.text.size]
  claim every at in end..end + result.text.size { not is_next_option(label, end, at) }

  values = values_end(label, end, is_after_bold: names.is_bold(label[name_start..end]))
  next = find_outside_brackets(label, end, at => at >= values and is_later_name(label, at))
  Tail {
    text: label[end..next else label.size],
    is_last: next is none,
    start: argument_start - end,
    values_size: values - argument_start,
  }
}

// Returns the text before the first name, as if it were a tail.
pub fn before_first_name(label: [Glyph]) -> Tail? {
  first = try find_outside_brackets(label, 0, at => is_later_name(label, at))
  Tail { text: label[..first], is_last: false }
}

// The argument at `start` may have values that look like options, as "=1|0|-1" does. Returns where
// they end, which is `start` if there are none.
fn values_end(text: [Glyph], start: Size, is_after_bold: Bool) -> Int {
  claim every at in start..result { not is_next_option(text, start, at) }

  from = if is_after_bold { italic_value_end(text, start) else start } else { start }
  first = argument_end(text, start, from, is_in_list: false)
  if first > start and goes_on_list(text, first) and is_list(text[start..first - 1]) {
    return argument_end(text, start, first, is_in_list: true)
  }

  from
}

// Looks from `from` on for whatever comes after the argument at `start`.
fn argument_end(text: [Glyph], start: Size, from: Int, is_in_list: Bool) -> Int {
  claim every at in from..result {
    if at >= start and looks_like_option(text, at) and depth_at(text, start, at) == 0 {
      is_in_list and goes_on_list(text, at)
    }
  }

  find_outside_brackets(text, start, at => {
    at >= from and is_past_argument(text, at) and not (is_in_list and goes_on_list(text, at))
  }) else text.size
}

// As in "-P -option", where only spaces come before a word that's all in italics. The name may have
// been in brackets, as in "-P [ --pass ] -option".
fn italic_value_end(text: [Glyph], start: Size) -> Int? {
  claim if result is some(end) {
    every at in start..end { not looks_like_option(text, at) }
  }

  hyphen = start + try text[start..].find_where(glyph => glyph.char is not ' ' | ']')
  if not has_text_at(text, hyphen - 1, " -") { return none }
  rest = text[hyphen..]
  size = rest.find_where(glyph => glyph.font != :italic or glyph.char == ' ') else rest.size
  end = hyphen + size_without_punctuation(rest[..size])
  is_whole =
    is_separator(char_at(text, end)) or char_at(text, end) == '…' or has_text_at(text, end, "...")
  if is_whole { end } else { none }
}

// Whether another way of typing the option, or an aside, starts here.
fn is_past_argument(text: [Glyph], at: Size) -> Bool {
  claim if looks_like_option(text, at) { result }

  follows_separator(text, at)
    and (is_later_name(text, at)
      or is_set_off_form(text, at)
      or is_other_way(text, at)
      or is_bracketed_option(text, at)
      or (text[at].char is '(' | '[' and is_aside(text[at..brackets_end(text, at)])))
}

// Whether a one-hyphen word starts here, after a comma or a bar with no space on either side.
fn goes_on_list(text: [Glyph], at: Int) -> Bool {
  char_at(text, at - 2) != ' '
    and is_list_separator(char_at(text, at - 1))
    and char_at(text, at) == '-'
    and char_at(text, at + 1) != '-'
}

// Whether the text after a name is an argument with a comma or a bar of its own. One that's in
// brackets doesn't count, since that list has ended.
fn is_list(text: [Glyph]) -> Bool {
  claim if result {
    any glyph in text { glyph.char is ',' | '|' }
  }

  inner = text[..size_without_punctuation(text)]
  not starts_with_separator(text[joint_size(text)..])
    and find_outside_brackets(inner, 0, at => is_list_separator(inner[at].char)) is not none
}

// Returns the positions that are left without each form such as -NUM and each option in brackets,
// and without its separator.
pub fn Tail.kept_positions(self) -> List<Int> {
  require @start <= @text.size
  claim rises_below(result, @text.size)

  text = @text
  var positions = List<Int>(), start: Int = @start
  while find_outside_brackets(text, start, at => {
    at >= @start + @values_size and (is_set_off_form(text, at) or is_bracketed_option(text, at))
  }) is some(extra) {
    invariant 0 <= start <= text.size and rises_below(positions, start)

    for at in start..without_separator(text[..extra]).size {
      invariant rises_below(positions, at)

      positions.push(at)
    }

    start = if text[extra].char == '-' { form_end(text, extra) } else { brackets_end(text, extra) }
  }

  for at in start..text.size {
    // The rest comes after all that's been kept, so the order holds.
    invariant rises_below(positions, at)

    positions.push(at)
  }

  positions
}

spec fn rises_below(positions: [Int], limit: Int) -> Bool {
  positions.is_sorted() and every at in positions { 0 <= at < limit }
}

// As in "-j file [-o offset]", and unlike the values in "[-1|0|1]" and "cpu[-feature]".
fn is_bracketed_option(text: [Glyph], at: Int) -> Bool {
  if text[at].char is not '[' | '(' or not follows_separator(text, at) { return false }
  start = after_spaces(text, at + 1)
  name_end(text, start) is not none
    and text[start].font != :italic
    and not char_at(text, start + 1).is_digit()
}

// This is past any dots that repeat what's in the brackets.
fn brackets_end(text: [Glyph], open: Int) -> Int {
  find_outside_brackets(text, open, at => at > open and text[at].char is not '.' | '…')
    else text.size
}

// After only a space, as in "-perm -mode", a form is an argument.
fn is_set_off_form(text: [Glyph], at: Int) -> Bool {
  if at == 0 or not is_later_form(text, at) { return false }
  not trimmed(separator_before(text, at)).is_empty()
    or (at >= 5 and has_text_at(text, at - 5, " ... "))
}

// A form is one word, unless its placeholder has spaces.
pub fn form_end(text: [Glyph], start: Int) -> Int {
  end = find_outside_brackets(text, start + 1, at => {
    is_in_italics = text[at].font == :italic and text.get(at + 1)?.font == :italic
    (text[at].char == ' ' and not is_in_italics)
      or is_later_name(text, at)
      or is_later_form(text, at)
  })

  start + without_separator(text[start..end else text.size]).size
}

fn is_later_name(text: [Glyph], at: Int) -> Bool {
  follows_separator(text, at) and name_end(text, at) is not none
}

fn is_later_form(text: [Glyph], at: Int) -> Bool {
  follows_separator(text, at) and starts_form(text, at)
}

// A label may also list ways of typing the option that aren't spellings, as "-a X, +a X" and
// "-h, help" do. `text` is the start of what's kept of this tail. Returns its part before them.
pub fn Tail.before_other_ways(self, text: [Glyph]) -> [Glyph] {
  claim result.is_prefix_of(text)

  joint = joint_size(text)
  if starts_with_separator(text[joint..]) { return text[..joint] }
  if find_outside_brackets(text, 0, at => at >= @values_size and is_other_way(text, at))
      is some(other) {
    return without_separator(text[..other])
  }

  // The other way may be in the next label.
  without_final_or(text)
}

fn joint_size(text: [Glyph]) -> Size {
  if char_at(text, 0) == '=' { 1 } else { 0 }
}

// Such as +a, –all or "--all". Between bars, +N is one of an argument's forms, as in "-n N|+N".
fn is_other_way(text: [Glyph], at: Int) -> Bool {
  sign = if text[at].char is '"' | '\'' | '`' | '“' | '‘' { at + 1 } else { at }
  if char_at(text, sign) is not '-' | '–' | '—' | '+' or char_at(text, sign + 1) == ' ' {
    return false
  }

  separator = separator_before(text, at)
  is_set_off = not trimmed(separator).is_empty()
  is_set_off and (text[sign].char != '+' or has_char(separator, ' ') or separator.size == at)
}

// Such as "(deprecated)" or "[default: 8]".
pub fn is_aside(text: [Glyph]) -> Bool {
  if inside(text, '(', ')') is some(aside) { return not has_char(aside, '|') }
  inside(text, '[', ']') is some(aside) and has_text_at(aside, 0, "default")
}
