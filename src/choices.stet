// Finds the values that a page lists for an option's argument.
import ./blocks { Block, has_quote }
import ./glyphs { Glyph, Quote, char_at, has_text_at, inside, text_of, without_repeats }
import ./phrases
import ./spellings { Argument, Spelling }
import ./values { Value, list_at, whole_value }

pub spec fn is_in_arguments(spellings: [Spelling], choice: Quote) -> Bool {
  any spelling in spellings {
    spelling.argument is some(argument) and choice.starts_in(argument.written)
  }
}

// Looks in the option's own label, and then in its description.
pub fn of_option(spellings: [Spelling], body: [Block]) -> List<Quote> {
  claim every choice in result {
    is_in_arguments(spellings, choice) or has_quote(body, choice)
  }

  arguments = spellings.filter_map(spelling => spelling.argument)
  if arguments.is_empty() { return [] }
  in_label = in_arguments(arguments)
  if not in_label.is_empty() { return in_label }
  name = argument_name(spellings)
  in_prose = phrases.in_description(body, name)

  // What's listed under a FILE or a COMMAND is something else, such as its format or its variables.
  is_italic = arguments[arguments.size - 1].written.any(glyph => glyph.font == :italic)
  is_open_ended =
    values.is_placeholder(name, has_sign: is_italic) and name.lower_ascii() is not "name" | "value"
  in_list = if is_open_ended { [] } else { in_nested_list(body) }

  // A list that has nothing in common with the sentence is a list of something else.
  named = Set.of(in_prose.map(choice => choice.text))
  is_related = in_prose.is_empty() or in_list.any(choice => named.has(choice.text))
  without_repeats(if is_related { in_prose + in_list } else { in_prose })
}

pub fn argument_name(spellings: [Spelling]) -> Text {
  arguments = spellings.filter_map(spelling => spelling.argument)
  text_of((arguments.last() else return "").written)
}

// Many of the arguments may be the same long one, so repeats are dropped as they're found.
fn in_arguments(arguments: [Argument]) -> List<Quote> {
  claim every choice in result {
    any argument in arguments { choice.starts_in(argument.written) }
  }

  var found = List<Quote>(), seen = Set<Text>()
  for argument in arguments {
    listed = if argument.is_fixed {
      [glyphs.quote(argument.written)]
    } else {
      in_argument(argument.written)
    }

    for choice in listed {
      if not seen.has(choice.text) { found.push(choice) }
      seen.add(choice.text)
    }
  }

  found
}

// Reads an argument that's written as its alternatives, such as {name|descriptor}. A summary often
// leaves its placeholders unmarked.
pub fn in_argument(written: [Glyph], is_in_summary: Bool = false) -> List<Quote> {
  claim every choice in result { choice.starts_in(written) }

  parts = values.alternatives_in(written)
  if parts.size < 2 { return [] }
  words = parts.filter_map(part => whole_value(part))
  prove every word in words { word.quote.starts_in(written) }
  has_bold = parts.any(part => part is [first, ..] and first.font == :bold)
  if (inside(written, '{', '}') else inside(written, '(', ')')) is not none {
    return quotes(words.filter(word => not (word.is_italic and has_bold)))
  }

  // With nothing to say that it's a set, <data|filename> may just name two kinds of argument.
  is_angled = inside(written, '<', '>') is not none
  if is_angled and words.any(word => values.is_placeholder(word.quote.text, has_sign: true)) {
    return []
  }

  is_switch = words.any(word => word.quote.text is "yes" | "on" | "ya")
  has_placeholders = not is_switch and (has_bold or words.all(word => word.is_italic))
  quotes(words.filter(word => {
    not values.is_placeholder(word.quote.text, has_sign: word.is_italic or is_in_summary)
      and not (word.is_italic and has_placeholders)
  }))
}

fn quotes(found: [Value]) -> List<Quote> { found.map(value => value.quote) }

// Reads the labels or the bullets of the first list in a description.
fn in_nested_list(body: [Block]) -> List<Quote> {
  claim every choice in result { has_quote(body, choice) }

  start = first_entry(body) else return []
  first = body[start]
  var found = List<Quote>()
  for at in start..body.size {
    block = body[at]
    if block.level > first.level { continue }
    if block.level == first.level and is_entry(body, at) {
      found.append(quotes(values_of_entry(block)))
    } else if block.level < first.level or first.kind != :item {
      break
    }
  }

  if found.size >= 2 { found } else { [] }
}

fn first_entry(body: [Block]) -> Size? {
  for at in 0..body.size {
    if is_entry(body, at) and not values_of_entry(body[at]).is_empty() { return at }
  }

  none
}

fn is_entry(body: [Block], at: Size) -> Bool {
  match body[at].kind {
    :tag | :item => true
    :prose => body.get(at + 1) is some(next)
      and next.level > body[at].level
      and char_at(body[at].text, body[at].text.size - 1) is not ':' | '.'
    :heading | :subheading | :display => false
  }
}

// A label has to be nothing but values. A bullet may go on, after a dash or a colon.
fn values_of_entry(block: Block) -> List<Value> {
  found = list_at(block.text, 0)
  last = found.last() else return []
  goes_on = [":", " - ", " – ", " — ", " -- "].any(mark => has_text_at(block.text, last.end, mark))
  is_listed = if block.kind == :item {
    last.is_marked and (goes_on or last.end == block.text.size)
  } else {
    last.end == block.text.size or (goes_on and last.end == block.text.size - 1)
  }

  if is_listed { found } else { [] }
}
