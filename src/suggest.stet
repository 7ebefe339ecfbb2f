// Suggests what the last word of a command line could become, from the option table.
import ./budget { Budget }
import ./options { Option }
import ./tags { Joint, Spelling }
import ./words

// What the last word is, given those before it.
type Role = argument(of: Text) | option | other

// How a spelling takes an argument, over all the rows that have it.
data Habits {
  ever_takes_one: Bool = false,
  may_take_next_word: Bool = false,
  needs_next_word: Bool = true,
}

// Returns whole words, in byte order, with no repeats.
pub fn for_line(line: Str, table: [Option]) -> List<Text> {
  typed = words.split(line)
  var found = match role_of_last(typed, habits_in(table)) {
    :argument(name) => choices_of(name, typed.last, table)
    :option => spellings_from(typed.last, table) + joined_choices(typed.last, table)
    :other => []
  }

  found.sort()
  found.dedup()
  found
}

fn habits_in(table: [Option]) -> Map<Text, Habits> {
  var all = Map<Text, Habits>()
  for option in table {
    for spelling in option.spellings {
      edit habits = all.get_or_insert(spelling.name.text, Habits {})
      joint = spelling.argument?.joint
      if joint is not none { habits.ever_takes_one = true }
      if joint == :separate { habits.may_take_next_word = true }
      if joint == :attached or spelling.may_lack_argument() { habits.needs_next_word = false }
    }
  }

  all
}

fn role_of_last(typed: words.Words, habits: Map<Text, Habits>) -> Role {
  [_command, ..] = typed.earlier[..] else return :other
  var before: Text? = none
  for word in typed.earlier[1..] {
    if before is some(name) and is_argument(word, habits[name]) {
      before = none
    } else if word == "--" {
      return :other
    } else {
      before = spelling_meant(word, habits)
    }
  }

  if before is some(name) and is_argument(typed.last, habits[name]) { return :argument(name) }
  if typed.last.starts_with("-") { :option } else { :other }
}

fn is_argument(word: Str, before: Habits) -> Bool {
  before.needs_next_word or (before.may_take_next_word and not word.starts_with("-"))
}

// A run of letters such as -qu acts as its last.
fn spelling_meant(word: Str, habits: Map<Text, Habits>) -> Text? {
  if habits.has(word) { return word }
  var letters = (try word.strip_prefix("-")).char_list().map(letter => "-{letter}")
  last = try letters.pop()
  are_flags = letters.all(letter => habits.get(letter)?.ever_takes_one == false)
  if are_flags and habits.has(last) { last } else { none }
}

fn choices_of(name: Str, start: Str, table: [Option]) -> List<Text> {
  var found = List<Text>()
  for option in table {
    if not option.spellings.any(each => each.name.text == name and each.argument is not none) {
      continue
    }

    for choice in option.choices {
      if choice.text.starts_with(start) { found.push(choice.text) }
    }
  }

  found
}

fn spellings_from(start: Str, table: [Option]) -> List<Text> {
  var found = List<Text>()
  for option in table {
    for spelling in option.spellings {
      name = spelling.name.text
      if not name.starts_with(start) { continue }
      has_equals = spelling.argument?.joint == :equals
      if has_equals { found.push("{name}=") }
      if not has_equals or spelling.may_lack_argument() { found.push(name) }
    }
  }

  found
}

// The spelling is repeated for each choice, so a hostile page could otherwise fill the memory.
fn joined_choices(word: Str, table: [Option]) -> List<Text> {
  var found = List<Text>(), budget = Budget.new()
  for (name, joint) in joined_spellings(word, table) {
    lead = "{name}{joint.symbol}"
    for choice in choices_of(name, word[lead.size..], table) {
      budget.spend(lead.size + choice.size)
      found.push("{lead}{choice}")
    }
  }

  found
}

// Returns each spelling that the word starts with, along with a joint that some row gives it.
fn joined_spellings(word: Str, table: [Option]) -> List<(Text, Joint)> {
  var found = List<(Text, Joint)>()
  for option in table {
    for spelling in option.spellings {
      joint = spelling.argument?.joint else continue
      rest = word.strip_prefix(spelling.name.text) else continue
      if joint != :separate and rest.starts_with(joint.symbol) {
        found.push_unique((spelling.name.text, joint))
      }
    }
  }

  found
}
