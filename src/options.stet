// Turns definitions into the rows of the option table.
import ./additions { Entry }
import ./blocks { Block, has_quote }
import ./budget { Budget }
import ./choices { is_in_arguments }
import ./definitions { Definition, is_found_in, may_be_label }
import ./fixed
import ./glyphs { Quote }
import ./names { is_short }
import ./opposites { opposite, picked }
import ./phrases { is_stated_in }
import ./rows { Option }
import ./sharing
import ./spellings { Argument, Spelling, shows }
import ./tags { shows_argument, shows_name }
import ./wording { one_line, sentences }

spec fn has_argument_at(body: [Block], at: Int, argument: Argument) -> Bool {
  may_be_label(body, at) and shows_argument(body[at].label(), argument.written, argument.line)
}

// The spelling is in a label of the body, and its argument is in that label or in a sentence. A
// short spelling's may also be in the label right above or below.
pub spec fn is_defined_in(body: [Block], spelling: Spelling) -> Bool {
  any at in 0..body.size {
    may_be_label(body, at)
      and shows_name(body[at].label(), spelling.name)
      and if spelling.argument is some(argument) {
        has_argument_at(body, at, argument)
          or is_stated_in(body, argument)
          or (is_short(spelling.name.text)
            and (has_argument_at(body, at - 1, argument)
              or has_argument_at(body, at + 1, argument)))
      }
  }
}

pub spec fn is_inferred_from(body: [Block], option: Option) -> Bool {
  if option.is_added { return additions.is_named_in(body, option) }
  (every spelling in option.spellings { is_defined_in(body, spelling) })
    and every choice in option.choices { has_quote(body, choice) }
}

// The spelling is one of the label's, with an argument that the label shows, if it has any.
spec fn is_among(label: [Spelling], spelling: Spelling) -> Bool {
  (any own in label { own.name == spelling.name })
    and if spelling.argument is some(argument) {
      any own in label { shows(own, argument) }
    }
}

spec fn are_labeled(definition: Definition, spellings: [Spelling]) -> Bool {
  every spelling in spellings {
    any tag in definition.tags { is_among(tag.spellings, spelling) }
  }
}

spec fn has_stated_argument(labeled: [Spelling], body: [Block], spelling: Spelling) -> Bool {
  (any own in labeled { own.name == spelling.name })
    and spelling.argument is some(argument)
    and is_stated_in(body, argument)
}

// All of the option comes from these spellings and the description below them.
spec fn is_made_of(labeled: [Spelling], body: [Block], option: Option) -> Bool {
  not option.is_added
    and (every spelling in option.spellings {
      labeled.has(spelling) or has_stated_argument(labeled, body, spelling)
    })
    and every choice in option.choices {
      is_in_arguments(labeled, choice) or has_quote(body, choice)
    }
}

spec fn is_entry_from(body: [Block], entry: Entry) -> Bool {
  not entry.option.is_added
    and is_inferred_from(body, entry.option)
    and definitions.is_cut_from(body, entry.definition.body)
}

proof fn labeled_is_defined(body: [Block], definition: Definition, labeled: [Spelling]) {
  require is_found_in(body, definition), are_labeled(definition, labeled)
  claim every spelling in labeled { is_defined_in(body, spelling) }
}

proof fn made_is_inferred(
  body: [Block],
  labeled: [Spelling],
  description: [Block],
  option: Option,
) {
  about is_made_of(labeled, description, option), is_inferred_from(body, option)

  require every spelling in labeled { is_defined_in(body, spelling) }
  require definitions.is_text_of(body, description), is_made_of(labeled, description, option)

  claim is_inferred_from(body, option)
}

proof fn marked_is_found(body: [Block], before: Definition, after: Definition) {
  require is_found_in(body, before), fixed.is_marked_from(before, after)
  claim is_found_in(body, after)
}

pub fn infer(body: [Block], edit budget: Budget) -> List<Option> {
  claim if succeeds {
    every option in result { is_inferred_from(body, option) }
  }

  claim if succeeds { additions.adds_only_new_negations(result) }

  var defined = definitions.find(body)
  spec unmarked = defined
  fixed.mark(edit defined)
  prove every at, definition in defined { is_found_in(body, definition) } by {
    marked_is_found(body, unmarked[at], definition)
  }

  explained = phrases.for_shared_arguments(body)
  var entries = List<Entry>()
  for definition in defined {
    // Every option so far is from the body, and so is the description that goes with it.
    invariant every entry in entries { is_entry_from(body, entry) }

    for own in take options_of(definition, proof_only(body), edit budget) {
      // The same holds from one of this definition's options to the next.
      invariant every entry in entries { is_entry_from(body, entry) }

      option = with_explained_choices(own, explained)
      for choice in option.choices { budget.spend(choice.text.size) }
      entries.push(Entry { option, definition })
    }
  }

  spec labeled = entries
  rows = additions.add(entries, edit budget)
  prove every row in rows {
    every entry in labeled {
      if additions.is_named_in(entry.definition.body, row) { additions.is_named_in(body, row) }
    }
  }

  rows
}

// Returns the definition's option, and then any opposite. `body` is what the definition was found
// in.
fn options_of(
  definition: Definition,
  body: ProofOnly<List<Block>>,
  edit budget: Budget,
) -> List<Option> {
  proved require is_found_in(body, definition)
  claim if succeeds {
    every option in result { not option.is_added and is_inferred_from(body, option) }
  }

  by_label = opposites.negations_by_label(definition.tags)
  var plain = List<Spelling>(), negated = List<Spelling>()
  for at, tag in definition.tags {
    // No label lends to another here. Only a pair does, below.
    invariant are_labeled(definition, plain) and are_labeled(definition, negated)

    is_negation = by_label[at]
    plain.append(sharing.in_row(picked(tag.spellings, is_negation, false), tag.spellings))
    negated.append(sharing.in_row(picked(tag.spellings, is_negation, true), tag.spellings))
  }

  proof labeled_is_defined(body, definition, plain)
  proof labeled_is_defined(body, definition, negated)
  plain = sharing.in_pair(definition.tags) else plain
  prove every spelling in plain { is_defined_in(body, spelling) }
  for spelling in plain { budget.spend(spelling.size()) }
  for spelling in negated { budget.spend(spelling.size()) }

  // The description is about whichever comes first.
  is_negation_first = negated.first()?.name == definition.tags[0].spellings[0].name
  (first, second) = if is_negation_first { (negated, plain) } else { (plain, negated) }
  option = described(first, definition.body)
  proof made_is_inferred(body, first, definition.body, option)
  if second.is_empty() { [option] } else { [option, opposite(second, of: first)] }
}

fn described(labeled: [Spelling], body: [Block]) -> Option {
  claim is_made_of(labeled, body, result)

  spellings = with_stated_argument(labeled, body)
  Option {
    spellings,
    description: first_sentence(body),
    choices: choices.of_option(spellings, body),
  }
}

// Where the label shows no argument, the description may say that there's one.
fn with_stated_argument(spellings: [Spelling], body: [Block]) -> List<Spelling> {
  if spellings.any(spelling => spelling.argument is not none) { return spellings }
  argument = phrases.stated_argument(body) else return spellings
  spellings.map(spelling => Spelling { ..spelling, argument })
}

// An option with no choices of its own gets those of any paragraph that explains its argument.
fn with_explained_choices(take option: Option, explained: Map<Text, List<Quote>>) -> Option {
  if not option.choices.is_empty() { return option }
  listed = explained.get(choices.argument_name(option.spellings)) else return option
  Option { ..option, choices: listed }
}

fn first_sentence(body: [Block]) -> Text {
  block = body.first_where(each => each.kind != :tag) else return ""
  one_line(sentences(block.text)[0])
}
