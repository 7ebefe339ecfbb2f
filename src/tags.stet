// Reads the label of a hanging paragraph, such as "-o FILE, --output=FILE".
import ./choices
import ./glyphs {
  Glyph, Quote, char_at, depth_at, find_outside_brackets, has_char, has_text_at, inside,
  is_alphanumeric, is_capitals, text_of, trimmed,
}
import ./names { is_whole_name, looks_like_option, name_end, spells, starts_form }
import ./separators {
  follows_separator, is_list_separator, is_punctuation, is_separator, separator_before,
  size_without_punctuation, starts_with_separator, without_final_or, without_separator,
}
import ./spellings { Argument, Joint, Spelling }

// `remark` is any prose that follows the options on the same line, and `has_colon` says whether a
// colon or a dash comes right after the options. `has_bracketed_no` is for one such as --[no-]sign.
pub data Tag {
  spellings: List<Spelling>,
  remark: List<Glyph>,
  has_colon: Bool,
  has_bracketed_no: Bool,
}

// Such as the -1 of 1|0|-1, in an argument that starts at `start`.
spec fn is_further_value(text: [Glyph], start: Int, at: Int) -> Bool {
  char_at(text, at - 2) != ' '
    and char_at(text, at - 1) is ',' | '|'
    and char_at(text, at + 1) != '-'
    and any own in start..at - 1 { char_at(text, own) is ',' | '|' }
}

spec fn is_next_option(text: [Glyph], start: Int, at: Int) -> Bool {
  looks_like_option(text, at)
    and depth_at(text, start, at) == 0
    and not is_further_value(text, start, at)
}

// Whether `at` is in or after the next option from `start` on, or in the punctuation before it.
spec fn belongs_to_next(text: [Glyph], start: Int, at: Int) -> Bool {
  any next in start..text.size {
    is_next_option(text, start, next)
      and every between in max(at, 0)..next { is_punctuation(text[between]) }
  }
}

spec fn has_name(text: [Glyph], name: Quote) -> Bool {
  any start in 0..text.size {
    any end in start..text.size + 1 {
      is_whole_name(text, start, end) and spells(name, text[start..end])
    }
  }
}

// The line is that of the first character of the argument's name, or if it has none, one of the
// text's.
pub spec fn is_line_of(line: Int, written: [Glyph], text: [Glyph]) -> Bool {
  (any glyph in text { glyph.line == line })
    and (every glyph in written { text.has(glyph) })
    and (written.is_empty() or line == written[0].line)
}

// All of the argument comes after a name, and none of it belongs to the next.
spec fn has_argument(text: [Glyph], written: [Glyph]) -> Bool {
  any start in 0..text.size {
    any end in start..text.size + 1 {
      is_whole_name(text, start, end) and every glyph in written {
        any at in end..text.size { text[at] == glyph and not belongs_to_next(text, end, at) }
      }
    }
  }
}

spec fn has_spelling(text: [Glyph], spelling: Spelling) -> Bool {
  has_name(text, spelling.name)
    and (if spelling.argument is some(argument) {
      is_line_of(argument.line, argument.written, text) and has_argument(text, argument.written)
    })
}

// A label's options are all of it but its quotes, and what a colon or a dash sets off.
spec fn are_options(label: [Glyph], start: Int, end: Int) -> Bool {
  0 <= start <= end <= label.size
    and (start == 0 or (start == 1 and label[0].char is '"' | '“'))
    and (end == label.size or label[end].char is ' ' | ':' | '"' | '”')
}

// The spelling is a whole name among the label's options, with its case and all of its hyphens.
pub spec fn shows_name(label: [Glyph], name: Quote) -> Bool {
  opaque
  any start in 0..2 {
    any end in 0..label.size + 1 {
      are_options(label, start, end) and has_name(label[start..end], name)
    }
  }
}

// The argument is in the label, on this line, and has nothing of the next option.
pub spec fn shows_argument(label: [Glyph], written: [Glyph], line: Int) -> Bool {
  is_line_of(line, written, label) and keeps_apart(label, written)
}

spec fn keeps_apart(label: [Glyph], written: [Glyph]) -> Bool {
  opaque
  any start in 0..2 {
    any end in 0..label.size + 1 {
      are_options(label, start, end) and has_argument(label[start..end], written)
    }
  }
}

pub spec fn shows_spelling(label: [Glyph], spelling: Spelling) -> Bool {
  shows_name(label, spelling.name)
    and (if spelling.argument is some(argument) {
      shows_argument(label, argument.written, argument.line)
    })
}

// Returns none unless the text starts with an option.
pub fn parse(label: [Glyph]) -> Tag? {
  claim if result is some(tag) {
    (every spelling in tag.spellings { shows_spelling(label, spelling) })
      and every glyph in tag.remark { label.has(glyph) }
  }

  claim if result is some(tag) { glyphs.is_part_of(tag.remark, label) }

  whole = unquoted(label)
  if char_at(whole, 0) != '-' { return none }
  size = options_size(whole)
  (spellings, prose) = try spellings_in(whole[..size])
  spec start = if whole.size == label.size { 0 } else { 1 }
  prove are_options(label, start, start + size) and whole[..size] == label[start..start + size]
  prove every spelling in spellings { shows_spelling(label, spelling) } by {
    shown_by_options(label, start, start + size, spelling)
  }

  rest = whole[(prose else min(size + 2, whole.size))..]
  remark = trimmed(rest)
  proof glyphs.part_of_part(rest, whole, label)
  proof glyphs.part_of_part(remark, rest, label)
  written = text_of(whole[..prose else size])
  has_bracketed_no = written.contains("[no-]") or written.contains("[no]")
  Tag { spellings, remark, has_colon: prose is none and size < whole.size, has_bracketed_no }
}

// Returns how much of the text comes before any colon or dash that sets off its description.
pub fn options_size(text: [Glyph]) -> Int {
  in_quotes = quoted_positions(text)
  find_outside_brackets(text, 0, at => not in_quotes[at] and ends_label(text, at)) else text.size
}

proof fn shown_by_options(label: [Glyph], start: Int, end: Int, spelling: Spelling) {
  require are_options(label, start, end), has_spelling(label[start..end], spelling)
  claim shows_spelling(label, spelling)
}

// Also returns where any prose starts. An option that comes after that, as in "-a same as -b", is
// only mentioned.
fn spellings_in(text: [Glyph]) -> (List<Spelling>, Int?)? {
  claim if result is some((spellings, _)) {
    every spelling in spellings { has_spelling(text, spelling) }
  }

  var spellings = List<Spelling>(), start = try first_name(text), after_brackets = 0
  if bracketed_long(text) is some((long, after)) {
    for name in names.spellings_of(text[..2]) { spellings.push(Spelling { name, argument: none }) }
    start = long
    after_brackets = after
  }

  loop {
    // Each turn adds one name's spellings, with the argument that's between it and the next.
    invariant every spelling in spellings { has_spelling(text, spelling) }

    end = name_end(text, start) else panic("a name starts here")
    values = values_end(text, end, is_after_bold: names.is_bold(text[start..end]))
    next = next_name(text, end, values)
    skipped = max(after_brackets - end, 0)
    (argument, prose) =
      read_after_name(text[end..next else text.size], skipped, values - end, is_last: next is none)

    prove if argument is some(own) {
      is_line_of(own.line, own.written, text) and has_argument(text, own.written)
    } by {
      if argument is some(own) { read_between(text, start, end, next else text.size, own) }
    }

    // In --[no-]sign=KEY, only the first of the two spellings has the argument.
    for index, name in names.spellings_of(text[start..end]) {
      spellings.push(Spelling { name, argument: if index == 0 { argument } else { none } })
    }

    if prose is some(offset) { return (spellings, end + offset) }
    start = next else return (spellings, none)
  }
}

proof fn read_between(text: [Glyph], start: Int, end: Int, next: Int, argument: Argument) {
  require is_whole_name(text, start, end), end <= next <= text.size
  require every at in end..next { not is_next_option(text, end, at) }
  require is_read_from(argument, text[end..next])
  claim is_line_of(argument.line, argument.written, text) and has_argument(text, argument.written)
}

// In "-f [ --file ] arg", returns where the long name starts and where its brackets end.
fn bracketed_long(text: [Glyph]) -> (Size, Size)? {
  claim if result is not none { is_whole_name(text, 0, 2) }

  if name_end(text, 0) != 2 { return none }
  open = after_spaces(text, 2)
  if open == 2 or char_at(text, open) != '[' { return none }
  start = after_spaces(text, open + 1)
  end = try name_end(text, start)
  close = after_spaces(text, end)
  if char_at(text, close) != ']' or not names.has_two_hyphens(text_of(text[start..end])) {
    return none
  }

  (start, close + 1)
}

fn after_spaces(text: [Glyph], start: Size) -> Size {
  var at = start
  while at < text.size and text[at].char == ' ' { at += 1 }
  at
}

// Any hyphen before `values` is part of a value.
fn next_name(text: [Glyph], start: Int, values: Int = 0) -> Int? {
  proved require every at in start..values { not is_next_option(text, start, at) }
  claim if result is some(next) { start <= next < text.size }
  claim every at in start..(result else text.size) { not is_next_option(text, start, at) }

  find_outside_brackets(text, start, at => at >= values and is_later_name(text, at))
}

// The argument at `start` may have values that look like options, as "=1|0|-1" does. Returns where
// they end, which is `start` if there are none.
fn values_end(text: [Glyph], start: Size, is_after_bold: Bool) -> Int {
  claim every at in start..result { not is_next_option(text, start, at) }

  from = if is_after_bold { italic_value_end(text, start) else start } else { start }
  first = argument_end(text, start, from, is_in_list: false)
  if first > start and goes_on_list(text, first) and is_list(text[start..first - 1]) {
    return argument_end(text, start, first, is_in_list: true)
  }

  from
}

// Looks from `from` on for whatever comes after the argument at `start`.
fn argument_end(text: [Glyph], start: Size, from: Int, is_in_list: Bool) -> Int {
  claim every at in from..result {
    if at >= start and looks_like_option(text, at) and depth_at(text, start, at) == 0 {
      is_in_list and goes_on_list(text, at)
    }
  }

  find_outside_brackets(text, start, at => {
    at >= from and is_past_argument(text, at) and not (is_in_list and goes_on_list(text, at))
  }) else text.size
}

// As in "-P -option", where only spaces come before a word that's all in italics. The name may have
// been in brackets, as in "-P [ --pass ] -option".
fn italic_value_end(text: [Glyph], start: Size) -> Int? {
  claim if result is some(end) {
    every at in start..end { not looks_like_option(text, at) }
  }

  hyphen = start + try text[start..].find_where(glyph => glyph.char is not ' ' | ']')
  if not has_text_at(text, hyphen - 1, " -") { return none }
  rest = text[hyphen..]
  size = rest.find_where(glyph => glyph.font != :italic or glyph.char == ' ') else rest.size
  end = hyphen + size_without_punctuation(rest[..size])
  is_whole =
    is_separator(char_at(text, end)) or char_at(text, end) == '…' or has_text_at(text, end, "...")
  if is_whole { end } else { none }
}

// Whether another way of typing the option, or an aside, starts here.
fn is_past_argument(text: [Glyph], at: Size) -> Bool {
  claim if looks_like_option(text, at) { result }

  follows_separator(text, at)
    and (is_later_name(text, at)
      or is_set_off_form(text, at)
      or is_other_way(text, at)
      or is_bracketed_option(text, at)
      or (text[at].char is '(' | '[' and is_aside(text[at..brackets_end(text, at)])))
}

// Whether a one-hyphen word starts here, after a comma or a bar with no space on either side.
fn goes_on_list(text: [Glyph], at: Int) -> Bool {
  char_at(text, at - 2) != ' '
    and is_list_separator(char_at(text, at - 1))
    and char_at(text, at) == '-'
    and char_at(text, at + 1) != '-'
}

// Whether the text after a name is an argument with a comma or a bar of its own. One that's in
// brackets doesn't count, since that list has ended.
fn is_list(text: [Glyph]) -> Bool {
  claim if result {
    any glyph in text { glyph.char is ',' | '|' }
  }

  inner = text[..size_without_punctuation(text)]
  not starts_with_separator(text[joint_size(text)..])
    and find_outside_brackets(inner, 0, at => is_list_separator(inner[at].char)) is not none
}

// The argument is in the text, and isn't in the punctuation at its end.
spec fn is_read_from(argument: Argument, text: [Glyph]) -> Bool {
  is_line_of(argument.line, argument.written, text) and every glyph in argument.written {
    any at in 0..text.size {
      text[at] == glyph and any later in at..text.size { not is_punctuation(text[later]) }
    }
  }
}

// Reads what's between one name and the next, from `start` on. Returns its argument, and where any
// prose starts. Any hyphen before `values` is part of a value.
fn read_after_name(text: [Glyph], start: Size, values: Int, is_last: Bool) -> (Argument?, Int?) {
  claim if result.0 is some(argument) { is_read_from(argument, text) }

  positions = outside_mentions(text, start, values)
  kept = positions.map(at => text[at])
  rest = if is_last { kept[..] } else { without_separator(kept) }
  size = argument_size(rest)
  prose = trimmed(rest[size..])
  (
    parse_argument(before_other_ways(rest[..size], values - start)),
    if prose.is_empty() or is_aside(prose) { none } else { positions[size] },
  )
}

pub fn unquoted(text: [Glyph]) -> [Glyph] {
  [first, .., last] = text else return text
  if first.char is '"' | '“' and last.char is '"' | '”' { text[1..text.size - 1] } else { text }
}

// Says for each position whether it's between a quote that starts an argument and the next.
fn quoted_positions(text: [Glyph]) -> List<Bool> {
  var in_quotes = List.filled(text.size, false), open: Int? = none
  for at, glyph in text {
    if open is some(start) {
      if glyph.char is not '"' | '\'' | '”' | '’' { continue }
      for inner in start..at { in_quotes[inner] = true }
      open = none
    } else if glyph.char is '"' | '\'' | '“' | '‘' and char_at(text, at - 1) is ' ' | '=' {
      open = at
    }
  }

  in_quotes
}

// A colon or a dash may set the options off from their description, unless it's in the middle of a
// name in italics.
fn ends_label(text: [Glyph], at: Int) -> Bool {
  is_in_italics = [at - 1, at, at + 2].all(near => text.get(near)?.font == :italic)
  if is_in_italics and text[0].font != :italic { return false }
  if text[at].char == ':' { return at > 1 and char_at(text, at + 1) == ' ' }
  text[at].char == ' ' and char_at(text, at + 1) is '-' | '—' | '–' and char_at(text, at + 2) == ' '
}

// Returns the positions that are left without each form such as -NUM and each option in brackets,
// and without its separator.
fn outside_mentions(text: [Glyph], from: Size = 0, values: Int = 0) -> List<Int> {
  require from <= text.size
  claim rises_below(result, text.size)

  var positions = List<Int>(), start: Int = from
  while find_outside_brackets(text, start, at => {
    at >= values and (is_set_off_form(text, at) or is_bracketed_option(text, at))
  }) is some(mention) {
    invariant 0 <= start <= text.size and rises_below(positions, start)

    for at in start..without_separator(text[..mention]).size {
      invariant rises_below(positions, at)

      positions.push(at)
    }

    start = if text[mention].char == '-' {
      form_end(text, mention)
    } else {
      brackets_end(text, mention)
    }
  }

  for at in start..text.size {
    // The rest comes after all that's been kept, so the order holds.
    invariant rises_below(positions, at)

    positions.push(at)
  }

  positions
}

spec fn rises_below(positions: [Int], limit: Int) -> Bool {
  positions.is_sorted() and every at in positions { 0 <= at < limit }
}

// As in "-j file [-o offset]", and unlike the values in "[-1|0|1]" and "cpu[-feature]".
fn is_bracketed_option(text: [Glyph], at: Int) -> Bool {
  if text[at].char is not '[' | '(' or not follows_separator(text, at) { return false }
  start = after_spaces(text, at + 1)
  name_end(text, start) is not none
    and text[start].font != :italic
    and not char_at(text, start + 1).is_digit()
}

// This is past any dots that repeat what's in the brackets.
fn brackets_end(text: [Glyph], open: Int) -> Int {
  find_outside_brackets(text, open, at => at > open and text[at].char is not '.' | '…')
    else text.size
}

// After only a space, as in "-perm -mode", a form is an argument.
fn is_set_off_form(text: [Glyph], at: Int) -> Bool {
  if at == 0 or not is_later_form(text, at) { return false }
  not trimmed(separator_before(text, at)).is_empty()
    or (at >= 5 and has_text_at(text, at - 5, " ... "))
}

// A form is one word, unless its placeholder has spaces.
fn form_end(text: [Glyph], start: Int) -> Int {
  end = find_outside_brackets(text, start + 1, at => {
    is_in_italics = text[at].font == :italic and text.get(at + 1)?.font == :italic
    (text[at].char == ' ' and not is_in_italics)
      or is_later_name(text, at)
      or is_later_form(text, at)
  })

  start + without_separator(text[start..end else text.size]).size
}

// Skips a first word that has a hyphen and no name, as in "-NUM or --lines=NUM" and "-, --stdin".
pub fn first_name(text: [Glyph]) -> Size? {
  if name_end(text, 0) is not none { return 0 }
  if next_name(text, 0) is some(next) {
    lead = outside_mentions(text[..next]).map(at => text[at])
    if starts_form(lead, 0) and form_end(lead, 0) == without_separator(lead).size { return next }
    if after_first_word(lead) == lead.size { return next }
  }

  // The first word may open a bracket, as in "-(, --start-group".
  start = try after_first_word(text)
  if name_end(text, start) is none { none } else { start }
}

// Returns where the second word starts, if the first ends with a comma.
fn after_first_word(text: [Glyph]) -> Size? {
  space = try text.find_where(glyph => glyph.char == ' ')
  if char_at(text, space - 1) == ',' { space + 1 } else { none }
}

fn is_later_name(text: [Glyph], at: Int) -> Bool {
  follows_separator(text, at) and name_end(text, at) is not none
}

fn is_later_form(text: [Glyph], at: Int) -> Bool {
  follows_separator(text, at) and starts_form(text, at)
}

// A label may also list ways of typing the option that aren't spellings, as "-a X, +a X" and
// "-h, help" do. Returns the text before them.
fn before_other_ways(text: [Glyph], values: Int) -> [Glyph] {
  claim result.is_prefix_of(text)

  joint = joint_size(text)
  if starts_with_separator(text[joint..]) { return text[..joint] }
  if find_outside_brackets(text, 0, at => at >= values and is_other_way(text, at)) is some(other) {
    return without_separator(text[..other])
  }

  // The other way may be in the next label.
  without_final_or(text)
}

fn joint_size(text: [Glyph]) -> Size {
  if char_at(text, 0) == '=' { 1 } else { 0 }
}

// Such as +a, –all or "--all". Between bars, +N is one of an argument's forms, as in "-n N|+N".
fn is_other_way(text: [Glyph], at: Int) -> Bool {
  sign = if text[at].char is '"' | '\'' | '`' | '“' | '‘' { at + 1 } else { at }
  if char_at(text, sign) is not '-' | '–' | '—' | '+' or char_at(text, sign + 1) == ' ' {
    return false
  }

  separator = separator_before(text, at)
  is_set_off = not trimmed(separator).is_empty()
  is_set_off and (text[sign].char != '+' or has_char(separator, ' ') or separator.size == at)
}

// Returns how much of the text after a name is its argument, and not prose.
fn argument_size(rest: [Glyph]) -> Int {
  in_quotes = quoted_positions(rest)
  var size = word_end(rest, 0, in_quotes)
  var plain_end = size, plain_words = 0
  while plain_end < rest.size {
    start = plain_end + 1
    end = word_end(rest, start, in_quotes)
    word = rest[start..end]
    if is_aside(word) { break }
    if is_referring_word(word) { return size }
    if is_placeholder(word) {
      if plain_words == 0 { size = end }
    } else if not word.is_empty() {
      plain_words += 1
    }

    plain_end = end
  }

  // With no font to tell by, a word or two is an argument, and more is prose.
  if plain_words <= 2 { plain_end } else { size }
}

fn word_end(text: [Glyph], start: Int, in_quotes: [Bool]) -> Int {
  find_outside_brackets(text, start, at => text[at].char == ' ' and not in_quotes[at])
    else text.size
}

// Such as "(deprecated)" or "[default: 8]".
fn is_aside(text: [Glyph]) -> Bool {
  if inside(text, '(', ')') is some(aside) { return not has_char(aside, '|') }
  inside(text, '[', ']') is some(aside) and has_text_at(aside, 0, "default")
}

fn is_referring_word(word: [Glyph]) -> Bool {
  text_of(word).lower_ascii() is "see" | "implies" | "like" | "as" | "is" | "of" | "lihat"
    | "seperti"
}

fn is_placeholder(word: [Glyph]) -> Bool {
  word.any(glyph => glyph.font == :italic or glyph.char is '<' | '[' | '{' | '|' | '=')
    or (word.size > 1 and is_capitals(word))
}

// Reads the text after a name, such as "[=WHEN]" or " FILE".
pub fn parse_argument(text: [Glyph]) -> Argument? {
  claim if result is some(argument) { is_read_from(argument, text) }

  unpunctuated = text[..size_without_punctuation(text)]
  whole = without_defaults(trimmed(before_operands(unpunctuated)))
  var written = whole[..]
  var line = (try written.first()).line
  var joint: Joint = if text[0].char == ' ' { :separate } else { :attached }
  var is_optional = is_all_in_square_brackets(written)
  if inside(written, '[', ']') is some(optional) {
    if optional is [first, ..] and first.char == ' ' { joint = :separate }
    written = trimmed(optional)
  }

  if written is [first, ..] and first.char == '=' {
    joint = :equals
    written = trimmed(written[1..])
    if inside(written, '[', ']') is some(optional) and not is_optional {
      is_optional = true
      written = trimmed(optional)
    }
  } else if not written.any(glyph => is_alphanumeric(glyph.char) or glyph.char == '#') {
    return none
  }

  // A default may also be inside an optional argument's brackets.
  name = without_defaults(written)
  prove glyphs.is_within(name, unpunctuated)
  if name.first() is some(first) { line = first.line }
  Argument { written: Frozen.of(name), line, joint, is_optional }
}

// Drops the "[yes]" of "no|yes [yes]".
fn without_defaults(text: [Glyph]) -> List<Glyph> {
  claim glyphs.is_within(result, text)

  var kept = List<Glyph>(), before = text[..0], start = 0
  while start < text.size {
    end = find_outside_brackets(text, start, at => at > start and starts_gap(text, at))
      else text.size
    word = trimmed(text[start..end])
    if not is_default(word, after: before) { kept.extend(text[start..end]) }
    before = word
    start = end
  }

  kept
}

// The spaces around a bar don't part two words.
fn starts_gap(text: [Glyph], at: Int) -> Bool {
  text[at].char == ' ' and char_at(text, at - 1) is not ' ' | '|' and char_at(text, at + 1) != '|'
}

fn is_default(word: [Glyph], after: [Glyph]) -> Bool {
  value = text_of(trimmed(inside(word, '[', ']') else return false))
  written = if char_at(after, 0) == '=' { after[1..] } else { after }
  listed = choices.alternatives_in(inside(written, '[', ']') else written)
  listed.size >= 2 and listed.any(each => text_of(each) == value)
}

// In "--reflog[=<n>] [<ref>]", nothing after the space is the option's.
fn before_operands(text: [Glyph]) -> [Glyph] {
  claim result.is_prefix_of(text)

  if not has_text_at(text, 0, "[=") { return text }
  text[..find_outside_brackets(text, 0, at => text[at].char == ' ') else text.size]
}

fn is_all_in_square_brackets(text: [Glyph]) -> Bool {
  char_at(text, 0) == '['
    and find_outside_brackets(text, 0, at => text[at].char is not '[' | ' ' | '.') is none
}
