// Suggests what the last word of a command line could become, from the option table.
import ./budget { Budget }
import ./glyphs { char_at }
import ./rows { Option }
import ./spellings { Spelling }
import ./words

// What the last word is, given those before it.
type Role = argument(of: Text) | option | other

// How a spelling takes an argument, over all the rows that have it.
data Habits {
  ever_takes_one: Bool = false,
  may_take_next_word: Bool = false,
  needs_next_word: Bool = true,
}

spec fn is_choice_of(name: [u8], text: [u8], table: [Option]) -> Bool {
  any option in table {
    (any each in option.spellings { each.name.text.bytes == name and each.argument is not none })
      and any choice in option.choices { choice.text.bytes == text }
  }
}

// Whether the spelling and its argument are one word, with just this between them.
spec fn is_joined_by(spelling: Spelling, sign: [u8]) -> Bool {
  argument = spelling.argument else return false
  match argument.joint {
    :separate => false
    :equals => sign == ['=']
    :attached => if argument.written.first()?.char == ':' { sign == [':'] } else { sign.is_empty() }
  }
}

spec fn is_form_of(spelling: Spelling, text: [u8]) -> Bool {
  name = spelling.name.text.bytes
  is_bare = spelling.argument?.is_optional == true and text == name
  if is_joined_by(spelling, ['=']) { return text == name + ['='] or is_bare }
  if is_joined_by(spelling, [':']) { text == name + [':'] or is_bare } else { text == name }
}

spec fn is_spelling(text: [u8], table: [Option]) -> Bool {
  any option in table {
    any spelling in option.spellings { is_form_of(spelling, text) }
  }
}

spec fn has_sign(name: [u8], sign: [u8], table: [Option]) -> Bool {
  any option in table {
    any each in option.spellings { each.name.text.bytes == name and is_joined_by(each, sign) }
  }
}

spec fn is_joined(text: [u8], table: [Option]) -> Bool {
  any size in 0..text.size + 1 {
    name = text[..size]
    (has_sign(name, [], table) and is_choice_of(name, text[size..], table))
      or (text.get(size) is some(sign)
        and has_sign(name, [sign], table)
        and is_choice_of(name, text[size + 1..], table))
  }
}

spec fn is_choice(text: [u8], table: [Option]) -> Bool {
  any option in table {
    any choice in option.choices { choice.text.bytes == text }
  }
}

spec fn has_choices(found: [Text], name: [u8], start: [u8], table: [Option]) -> Bool {
  every option in table {
    if any each in option.spellings { each.name.text.bytes == name and each.argument is not none } {
      every choice in option.choices {
        if start.is_prefix_of(choice.text) { found.has(choice.text) }
      }
    }
  }
}

spec fn has_spellings(found: [Text], start: [u8], table: [Option]) -> Bool {
  every option in table {
    every spelling in option.spellings {
      if start.is_prefix_of(spelling.name.text) {
        any form in found { is_form_of(spelling, form) }
      }
    }
  }
}

pub fn for_line(line: Str, table: [Option]) -> List<Text> {
  claim if succeeds {
    every suggestion in result { suggestion.starts_with(words.split(line).last) }
  }

  claim if succeeds {
    every suggestion in result {
      is_spelling(suggestion, table) or is_choice(suggestion, table) or is_joined(suggestion, table)
    }
  }

  // They're in byte order, with no repeats.
  claim if succeeds {
    every at in 1..result.size { result[at - 1] < result[at] }
  }

  typed = words.split(line)
  for_word(typed.last, role_of_last(typed, habits_in(table)), table)
}

fn for_word(word: Str, role: Role, table: [Option]) -> List<Text> {
  // Nothing that fits is missed.
  claim if succeeds and role is :argument(name) { has_choices(result, name, word, table) }
  claim if succeeds and role is :option { has_spellings(result, word, table) }

  match role {
    :argument(name) => in_order(choices_of(name, word, table))
    :option => in_order(spellings_from(word, table) + joined_choices(word, table))
    :other => []
  }
}

fn in_order(take found: List<Text>) -> List<Text> {
  claim (every each in old found { result.has(each) })
    and every each in result { (old found).has(each) }
  claim every at in 1..result.size { result[at - 1] < result[at] }

  found.sort()
  found.dedup()
  found
}

fn habits_in(table: [Option]) -> Map<Text, Habits> {
  var all = Map<Text, Habits>()
  for option in table {
    for spelling in option.spellings {
      edit habits = all.get_or_insert(spelling.name.text, Habits {})
      joint = spelling.argument?.joint
      if joint is not none { habits.ever_takes_one = true }
      if joint == :separate { habits.may_take_next_word = true }
      if joint == :attached or spelling.may_lack_argument() { habits.needs_next_word = false }
    }
  }

  all
}

fn role_of_last(typed: words.Typed, habits: Map<Text, Habits>) -> Role {
  [_command, ..] = typed.earlier[..] else return :other
  var before: Text? = none
  for word in typed.earlier[1..] {
    if before is some(name) and is_argument(word, habits[name]) {
      before = none
    } else if word == "--" {
      return :other
    } else {
      before = spelling_meant(word, habits)
    }
  }

  if before is some(name) and is_argument(typed.last, habits[name]) { return :argument(name) }
  if typed.last.starts_with("-") { :option } else { :other }
}

fn is_argument(word: Str, before: Habits) -> Bool {
  before.needs_next_word or (before.may_take_next_word and not word.starts_with("-"))
}

// A run of letters such as -qu acts as its last.
fn spelling_meant(word: Str, habits: Map<Text, Habits>) -> Text? {
  if habits.has(word) { return word }
  var letters = (try word.strip_prefix("-")).char_list().map(letter => "-{letter}")
  last = try letters.pop()
  are_flags = letters.all(letter => habits.get(letter)?.ever_takes_one == false)
  if are_flags and habits.has(last) { last } else { none }
}

fn choices_of(name: Str, start: Str, table: [Option]) -> List<Text> {
  claim every choice in result {
    choice.starts_with(start) and is_choice_of(name, choice, table)
  }

  var found = List<Text>()
  for option in table {
    if not option.spellings.any(each => each.name.text == name and each.argument is not none) {
      continue
    }

    for choice in option.choices {
      if choice.text.starts_with(start) { found.push(choice.text) }
    }
  }

  found
}

fn spellings_from(start: Str, table: [Option]) -> List<Text> {
  claim every form in result { form.starts_with(start) and is_spelling(form, table) }
  claim has_spellings(result, start, table)

  var found = List<Text>()
  for option in table {
    for spelling in option.spellings {
      name = spelling.name.text
      if not name.starts_with(start) { continue }
      found.push("{name}{sign_of(spelling) else ""}")
      if spelling.argument?.is_optional == true { found.push(name) }
    }
  }

  found
}

// Returns what's typed between a spelling and its argument, if they're one word. The table has the
// colon of -Xshare:mode as the start of the argument's name, but no choice has it.
fn sign_of(spelling: Spelling) -> Text? {
  argument = try spelling.argument
  match argument.joint {
    :separate => none
    :equals => "="
    :attached => if char_at(argument.written, 0) == ':' { ":" } else { "" }
  }
}

// The spelling is repeated for each choice, so a hostile page could otherwise fill the memory.
fn joined_choices(word: Str, table: [Option]) -> List<Text> {
  claim if succeeds {
    every joined in result { joined.starts_with(word) and is_joined(joined, table) }
  }

  var found = List<Text>(), budget = Budget.new()
  for (name, sign) in joined_spellings(word, table) {
    lead = "{name}{sign}"
    for choice in choices_of(name, word[lead.size..], table) {
      budget.spend(lead.size + choice.size)
      found.push("{lead}{choice}")
    }
  }

  found
}

// Returns each spelling that the word starts with, along with a sign that some row gives it.
fn joined_spellings(word: Str, table: [Option]) -> List<(Text, Text)> {
  claim every each in result {
    has_sign(each.0, each.1, table) and (each.0.bytes + each.1.bytes).is_prefix_of(word)
  }

  var found = List<(Text, Text)>()
  for option in table {
    for spelling in option.spellings {
      sign = sign_of(spelling) else continue
      rest = word.strip_prefix(spelling.name.text) else continue
      if rest.starts_with(sign) { found.push_unique((spelling.name.text, sign)) }
    }
  }

  found
}
