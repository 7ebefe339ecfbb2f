// Compares the usage summary with the options that the page defines.
import ./budget { Budget }
import ./choices
import ./glyphs { Quote }
import ./names { is_short }
import ./rows { Option, defined_names, defines }
import ./spellings { Spelling }
import ./summary { Use, Shown, Summary }

pub type Disagreement =
  | undefined(shown: Quote, similar: Quote?)
  | not_shown(defined: Quote)
  | argument(shown: Spelling, defined: Spelling)
  | choice(option: Text, shown: Quote)

// All that the page says of one spelling, which it may define more than once.
data Defined {
  first: Spelling,
  may_have_argument: Bool = false,
  may_lack_argument: Bool = false,
  rows_with_choices: Set<Size> = Set(),
}

spec fn is_reported(found: [Disagreement], name: Str) -> Bool {
  any each in found { each is :undefined(shown, _) and shown.text == name }
}

// Each name such as -a or --all that the summary shows is defined or reported, and never both.
pub spec fn tells_of_undefined(found: [Disagreement], summary: Summary, table: [Option]) -> Bool {
  (every use in summary.uses {
    name = use.name.text
    if is_short(name) or name.starts_with("--") { defines(table, name) or is_reported(found, name) }
  })
    and every each in found {
      if each is :undefined(shown, _) { not defines(table, shown.text) }
    }
}

pub fn disagreements(summary: Summary, table: [Option], edit budget: Budget) -> List<Disagreement> {
  claim if succeeds { tells_of_undefined(result, summary, table) }

  defined = by_name(table)
  uses = summary.uses.flat_map(use => unbundled(use, defined))
  shown = uses.map(use => use.name)
  prove every use in summary.uses {
    if is_short(use.name.text) or use.name.text.starts_with("--") { shown.has(use.name) }
  }

  var found = with_hints(undefined(shown, table), defined, edit budget)
  prove every name in shown { defines(table, name.text) or is_reported(found, name.text) }
  found.append(differences(uses, defined, table, edit budget))
  if not summary.has_catch_all {
    found.append(
      not_shown(shown, table).map(option => Disagreement.not_shown(option.spellings[0].name))
    )
  }

  found
}

// Says of each name that it isn't defined, and what may have been meant.
fn with_hints(
  unknown: [Quote],
  defined: Map<Text, Defined>,
  edit budget: Budget,
) -> List<Disagreement> {
  claim if succeeds {
    result.size == unknown.size
      and every at, name in unknown { result[at] is :undefined(shown, _) and shown == name }
  }

  similar = Map.of(defined.values(), each => (loosely(each.first.name.text), each.first.name))
  var found = List<Disagreement>()
  for name in unknown {
    meant = similar.get(loosely(name.text))
    budget.spend(name.text.size + (meant?.text.size else 0))
    found.push(:undefined(name, copy meant))
  }

  found
}

// Returns the first use of each name that the table doesn't have.
fn undefined(shown: [Quote], table: [Option]) -> List<Quote> {
  claim every name in shown {
    defines(table, name.text) or any reported in result { reported.text == name.text }
  }

  claim every reported in result { shown.has(reported) and not defines(table, reported.text) }

  known = defined_names(table)
  glyphs.without_repeats(shown.filter(name => not known.has(name.text)))
}

spec fn is_shown(option: Option, shown: [Quote]) -> Bool {
  any spelling in option.spellings {
    any name in shown { name.text == spelling.name.text }
  }
}

// Returns the options that aren't shown in any of their spellings. An added one doesn't have to be.
fn not_shown(shown: [Quote], table: [Option]) -> List<Option> {
  claim every option in table {
    option.is_added or is_shown(option, shown) or result.has(option)
  }

  claim every option in result {
    table.has(option) and not option.is_added and not is_shown(option, shown)
  }

  texts = Set.of(shown.map(name => name.text))
  table.filter(
    option => not option.is_added
      and not option.spellings.any(spelling => texts.has(spelling.name.text))
  )
}

fn by_name(table: [Option]) -> Map<Text, Defined> {
  var defined = Map<Text, Defined>()
  for row, option in table {
    for spelling in option.spellings {
      edit entry = defined.get_or_insert(spelling.name.text, Defined { first: spelling })
      if spelling.argument is not none { entry.may_have_argument = true }
      if spelling.may_lack_argument() { entry.may_lack_argument = true }
      if not option.choices.is_empty() { entry.rows_with_choices.add(row) }
    }
  }

  defined
}

// This is only for suggesting what was meant. Spellings that differ at all are different options.
fn loosely(name: Str) -> Text { name.trim_start_chars("-").lower_ascii() }

// A word such as -abc may be one option, or -a with its argument, or three options in a bundle.
fn unbundled(use: Use, defined: Map<Text, Defined>) -> List<Use> {
  claim if is_short(use.name.text) or use.name.text.starts_with("--") { result == [use] }

  word = use.name.text
  if defined.has(word) or is_short(word) or word[1..].has('-') or defined.has("-{word}") {
    return [use]
  }

  letters = word[1..].char_list()
  known = letters.count(letter => defined.has("-{letter}"))
  needs_argument = defined.get("-{letters[0]}") is some(first) and not first.may_lack_argument
  if needs_argument and known < letters.size { return [alone(letters[0], use, :unclear)] }

  if known * 2 < letters.size { return [use] }

  // Any argument that follows is the last letter's. The others count once, however often they
  // recur.
  last = letters.size - 1
  Set.of(letters[..last]).map(letter => alone(letter, use, :no_argument))
    + [alone(letters[last], use, use.shown)]
}

fn alone(letter: Char, bundle: Use, shown: Shown) -> Use {
  Use { name: Quote { text: "-{letter}", line: bundle.name.line }, shown }
}

// A summary often repeats an option on each of its lines, so each form is compared once.
fn differences(
  uses: [Use],
  defined: Map<Text, Defined>,
  table: [Option],
  edit budget: Budget,
) -> List<Disagreement> {
  claim if succeeds {
    every each in result { each is :argument(_, _) | :choice(_, _) }
  }

  listing = rows_by_choice(table)
  var found = List<Disagreement>(), seen = Set<Text>(), answers = Map<Text, Map<Text, Bool>>()
  for use in uses {
    definition = defined.get(use.name.text) else continue
    shown = match use.shown {
      :unclear => continue
      :no_argument => Spelling { name: use.name, argument: none }
      :argument(argument) => Spelling { name: use.name, argument }
    }

    if is_abbreviation(shown, defined) or seen.has(shown.usage()) { continue }
    seen.add(shown.usage())
    if allows(definition, shown) {
      edit is_listed = answers.get_or_insert(shown.name.text, Map())
      for choice in unlisted_choices(shown, definition, listing, edit is_listed) {
        budget.spend(shown.name.text.size + choice.text.size)
        found.push(:choice(shown.name.text, choice))
      }
    } else {
      budget.spend(shown.size() + definition.first.size())
      found.push(:argument(shown, definition.first))
    }
  }

  found
}

// In -V[ersion], the brackets hold the rest of another spelling.
fn is_abbreviation(shown: Spelling, defined: Map<Text, Defined>) -> Bool {
  argument = shown.argument else return false
  argument.is_optional
    and argument.joint == :attached
    and defined.has(shown.name.text + glyphs.text_of(argument.written))
}

// A summary may show less than the definition allows, but not more.
fn allows(definition: Defined, shown: Spelling) -> Bool {
  (shown.argument is none or definition.may_have_argument)
    and (not shown.may_lack_argument() or definition.may_lack_argument)
}

fn rows_by_choice(table: [Option]) -> Map<Text, Set<Size>> {
  var rows = Map<Text, Set<Size>>()
  for row, option in table {
    for choice in option.choices { rows.get_or_insert(choice.text, Set()).add(row) }
  }

  rows
}

// `is_listed` keeps this spelling's answers, since one may take a search of many rows.
fn unlisted_choices(
  shown: Spelling,
  definition: Defined,
  listing: Map<Text, Set<Size>>,
  edit is_listed: Map<Text, Bool>,
) -> List<Quote> {
  argument = shown.argument else return []
  if definition.rows_with_choices.is_empty() { return [] }
  choices.in_argument(argument.written, is_in_summary: true).filter(choice => {
    rows = listing.get(choice.text) else return true
    not is_listed.get_or_insert_by(choice.text, () => overlap(rows, definition.rows_with_choices))
  })
}

// Either set may be huge, so this goes through the smaller.
fn overlap(one: Set<Size>, other: Set<Size>) -> Bool {
  if one.size < other.size {
    one.any(row => other.has(row))
  } else {
    other.any(row => one.has(row))
  }
}
