// Sorts out a label's negations. One such as --no-color is described with --color, but isn't
// another way to spell it.
import ./names { is_short }
import ./rows { Option }
import ./spellings { Spelling }
import ./tags { Tag }

// Says for each spelling of each label whether it's a negation. A label with no long spelling is
// read together with those that it's stacked with.
pub fn negations_by_label(labels: [Tag]) -> List<List<Bool>> {
  listed = labels.map(label => label.spellings.map(spelling => spelling.name.text))
  stacked = listed.flat_map(label => label)
  all = Set.of(stacked)
  in_stack = negations(stacked, all, has_bracketed_no: labels.any(label => label.has_bracketed_no))
  var answers = List<List<Bool>>(), start = 0
  for at, label in listed {
    answers.push(
      if label.all(name => is_short(name)) {
        copy in_stack[start..start + label.size]
      } else {
        negations(label, all, labels[at].has_bracketed_no)
      }
    )

    start += label.size
  }

  answers
}

// Says for each name whether it negates one of `all`, or goes with a long one that does.
fn negations(listed: [Text], all: Set<Text>, has_bracketed_no: Bool) -> List<Bool> {
  negates = listed.map(name => negates_any(name, all))
  if not has_bracketed_no or not negates.has(true) {
    return long_partners(listed).map(long => negates[long])
  }

  // Order says nothing in "-n, --[no-]verify". The n stands for "no", unless it may be an initial.
  is_n_for_no = not listed.any(name => name.starts_with("--n") and not negates_any(name, all))
  listed.map(name => if name == "-n" { is_n_for_no } else { negates_any(name, all) })
}

// Returns the position of the long name that each name goes with, or its own if there's none. A
// short one goes with the next, or else with the last. But where a long one comes first, it goes
// with the one before it if a short one comes last, or if its letter starts only that one, as in
// "--edit, -e, --no-edit".
fn long_partners(listed: [Text]) -> List<Int> {
  is_long = listed.map(name => not is_short(name))
  initials = listed.map(name => name.trim_start_chars("-").first_chars(1))
  var partners = List.filled_by(listed.size, at => at)
  var next = is_long.find_last_where(each => each) else return partners
  for at in reverse 0..listed.size {
    if is_long[at] { next = at }
    partners[at] = next
  }

  if not is_long[0] { return partners }
  var before = 0
  for at, initial in initials {
    if is_long[at] { before = at }
    starts_only_before = initial == initials[before] and initial != initials[partners[at]]
    if starts_only_before or not is_long[listed.size - 1] { partners[at] = before }
  }

  partners
}

fn negates_any(name: Str, all: Set<Text>) -> Bool {
  ["no-", "no"].any(no => {
    plain = name.replace_first(no, "")
    plain != name and not is_short(plain) and all.has(plain)
  })
}

pub fn picked(spellings: [Spelling], marks: [Bool], wanted: Bool) -> List<Spelling> {
  claim every spelling in result { spellings.has(spelling) }

  var found = List<Spelling>()
  for at, spelling in spellings {
    if marks[at] == wanted { found.push(spelling) }
  }

  found
}

// Returns the row for the second of two opposites, since the description is about the first.
pub fn opposite(spellings: [Spelling], of: [Spelling]) -> Option {
  named = of.last_where(each => not is_short(each.name.text)) else panic("an opposite is long")
  Option { spellings, description: "The opposite of {named.name.text}." }
}
