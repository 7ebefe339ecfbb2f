// Splits the label of a hanging paragraph, such as "-o FILE, --output=FILE", into its spellings.
import ./arguments { is_line_of, is_read_from, quoted_positions }
import ./glyphs { Glyph, Quote, after_spaces, char_at, find_outside_brackets, text_of, trimmed }
import ./names { is_whole_name, name_end, spells, starts_form }
import ./separators { is_punctuation, without_separator }
import ./spellings { Argument, Spelling }
import ./tails { form_end, is_next_option }

// `remark` is any prose that follows the options on the same line, and `has_colon` says whether a
// colon or a dash comes right after the options. `has_bracketed_no` is for one such as --[no-]sign.
pub data Tag {
  spellings: List<Spelling>,
  remark: List<Glyph>,
  has_colon: Bool,
  has_bracketed_no: Bool,
}

// Whether `at` is in or after the next option from `start` on, or in the punctuation before it.
spec fn belongs_to_next(text: [Glyph], start: Int, at: Int) -> Bool {
  any next in start..text.size {
    is_next_option(text, start, next)
      and every between in max(at, 0)..next { is_punctuation(text[between]) }
  }
}

spec fn has_name(text: [Glyph], name: Quote) -> Bool {
  any start in 0..text.size {
    any end in start..text.size + 1 {
      is_whole_name(text, start, end) and spells(name, text[start..end])
    }
  }
}

// All of the argument comes after a name, and none of it belongs to the next.
spec fn has_argument(text: [Glyph], written: [Glyph]) -> Bool {
  any start in 0..text.size {
    any end in start..text.size + 1 {
      is_whole_name(text, start, end) and every glyph in written {
        any at in end..text.size { text[at] == glyph and not belongs_to_next(text, end, at) }
      }
    }
  }
}

spec fn has_spelling(text: [Glyph], spelling: Spelling) -> Bool {
  has_name(text, spelling.name)
    and (if spelling.argument is some(argument) {
      is_line_of(argument.line, argument.written, text) and has_argument(text, argument.written)
    })
}

// A label's options are all of it but its quotes, and what a colon or a dash sets off.
spec fn are_options(label: [Glyph], start: Int, end: Int) -> Bool {
  0 <= start <= end <= label.size
    and (start == 0 or (start == 1 and label[0].char is '"' | '“'))
    and (end == label.size or label[end].char is ' ' | ':' | '"' | '”')
}

// The spelling is a whole name among the label's options, with its case and all of its hyphens.
pub spec fn shows_name(label: [Glyph], name: Quote) -> Bool {
  opaque
  any start in 0..2 {
    any end in 0..label.size + 1 {
      are_options(label, start, end) and has_name(label[start..end], name)
    }
  }
}

// The argument is in the label, on this line, and has nothing of the next option.
pub spec fn shows_argument(label: [Glyph], written: [Glyph], line: Int) -> Bool {
  is_line_of(line, written, label) and keeps_apart(label, written)
}

spec fn keeps_apart(label: [Glyph], written: [Glyph]) -> Bool {
  opaque
  any start in 0..2 {
    any end in 0..label.size + 1 {
      are_options(label, start, end) and has_argument(label[start..end], written)
    }
  }
}

pub spec fn shows_spelling(label: [Glyph], spelling: Spelling) -> Bool {
  shows_name(label, spelling.name)
    and (if spelling.argument is some(argument) {
      shows_argument(label, argument.written, argument.line)
    })
}

// Returns none unless the text starts with an option.
pub fn parse(label: [Glyph]) -> Tag? {
  claim if result is some(tag) {
    (every spelling in tag.spellings { shows_spelling(label, spelling) })
      and every glyph in tag.remark { label.has(glyph) }
  }

  claim if result is some(tag) { glyphs.is_part_of(tag.remark, label) }

  whole = unquoted(label)
  if char_at(whole, 0) != '-' { return none }
  size = options_size(whole)
  (spellings, prose) = try spellings_in(whole[..size])
  spec start = if whole.size == label.size { 0 } else { 1 }
  prove are_options(label, start, start + size) and whole[..size] == label[start..start + size]
  prove every spelling in spellings { shows_spelling(label, spelling) } by {
    shown_by_options(label, start, start + size, spelling)
  }

  rest = whole[(prose else min(size + 2, whole.size))..]
  remark = trimmed(rest)
  proof glyphs.part_of_part(rest, whole, label)
  proof glyphs.part_of_part(remark, rest, label)
  written = text_of(whole[..prose else size])
  has_bracketed_no = written.contains("[no-]") or written.contains("[no]")
  Tag { spellings, remark, has_colon: prose is none and size < whole.size, has_bracketed_no }
}

// Returns how much of the text comes before any colon or dash that sets off its description.
pub fn options_size(text: [Glyph]) -> Int {
  in_quotes = quoted_positions(text)
  find_outside_brackets(text, 0, at => not in_quotes[at] and ends_label(text, at)) else text.size
}

proof fn shown_by_options(label: [Glyph], start: Int, end: Int, spelling: Spelling) {
  require are_options(label, start, end), has_spelling(label[start..end], spelling)
  claim shows_spelling(label, spelling)
}

// Also returns where any prose starts. An option that comes after that, as in "-a same as -b", is
// only mentioned.
fn spellings_in(text: [Glyph]) -> (List<Spelling>, Int?)? {
  claim if result is some((spellings, _)) {
    every spelling in spellings { has_spelling(text, spelling) }
  }

  var spellings = List<Spelling>(), start = try first_name(text), after_brackets = 0
  if bracketed_long(text) is some((long, after)) {
    for name in names.spellings_of(text[..2]) { spellings.push(Spelling { name, argument: none }) }
    start = long
    after_brackets = after
  }

  loop {
    // Each turn adds one name's spellings, with the argument that's between it and the next.
    invariant every spelling in spellings { has_spelling(text, spelling) }

    end = name_end(text, start) else panic("a name starts here")
    tail = tails.after_name(text, start, end, argument_start: max(end, after_brackets))
    next = end + tail.text.size
    (argument, prose) = arguments.read_tail(tail)

    prove if argument is some(own) {
      is_line_of(own.line, own.written, text) and has_argument(text, own.written)
    } by {
      if argument is some(own) { read_between(text, start, end, next, own) }
    }

    // In --[no-]sign=KEY, only the first of the two spellings has the argument.
    for index, name in names.spellings_of(text[start..end]) {
      spellings.push(Spelling { name, argument: if index == 0 { argument } else { none } })
    }

    if prose is some(offset) { return (spellings, end + offset) }
    if tail.is_last { return (spellings, none) }
    start = next
  }
}

proof fn read_between(text: [Glyph], start: Int, end: Int, next: Int, argument: Argument) {
  require is_whole_name(text, start, end), end <= next <= text.size
  require every at in end..next { not is_next_option(text, end, at) }
  require is_read_from(argument, text[end..next])
  claim is_line_of(argument.line, argument.written, text) and has_argument(text, argument.written)
}

// In "-f [ --file ] arg", returns where the long name starts and where its brackets end.
fn bracketed_long(text: [Glyph]) -> (Size, Size)? {
  claim if result is not none { is_whole_name(text, 0, 2) }

  if name_end(text, 0) != 2 { return none }
  open = after_spaces(text, 2)
  if open == 2 or char_at(text, open) != '[' { return none }
  start = after_spaces(text, open + 1)
  end = try name_end(text, start)
  close = after_spaces(text, end)
  if char_at(text, close) != ']' or not names.has_two_hyphens(text_of(text[start..end])) {
    return none
  }

  (start, close + 1)
}

pub fn unquoted(text: [Glyph]) -> [Glyph] {
  [first, .., last] = text else return text
  if first.char is '"' | '“' and last.char is '"' | '”' { text[1..text.size - 1] } else { text }
}

// A colon or a dash may set the options off from their description, unless it's in the middle of a
// name in italics.
fn ends_label(text: [Glyph], at: Int) -> Bool {
  is_in_italics = [at - 1, at, at + 2].all(near => text.get(near)?.font == :italic)
  if is_in_italics and text[0].font != :italic { return false }
  if text[at].char == ':' { return at > 1 and char_at(text, at + 1) == ' ' }
  text[at].char == ' ' and char_at(text, at + 1) is '-' | '—' | '–' and char_at(text, at + 2) == ' '
}

// Skips a first word that has a hyphen and no name, as in "-NUM or --lines=NUM" and "-, --stdin".
pub fn first_name(text: [Glyph]) -> Size? {
  if name_end(text, 0) is not none { return 0 }
  if tails.before_first_name(text) is some(before) {
    next = before.text.size
    lead = before.kept_positions().map(at => text[at])
    if starts_form(lead, 0) and form_end(lead, 0) == without_separator(lead).size { return next }
    if after_first_word(lead) == lead.size { return next }
  }

  // The first word may open a bracket, as in "-(, --start-group".
  start = try after_first_word(text)
  if name_end(text, start) is none { none } else { start }
}

// Returns where the second word starts, if the first ends with a comma.
fn after_first_word(text: [Glyph]) -> Size? {
  space = try text.find_where(glyph => glyph.char == ' ')
  if char_at(text, space - 1) == ',' { space + 1 } else { none }
}
