// Gives an argument that's written once to the other spellings that it applies to.
import ./names { is_short }
import ./spellings { Argument, Spelling, shows }
import ./tags { Tag }

// Returns the spellings that the label at `at` shares with, which include its own.
pub fn group_of(stack: [Tag], at: Size) -> List<Spelling> {
  pair_in(stack) else stack[at].spellings
}

// Returns the spellings of a stack that's a pair, once they've shared.
pub fn in_pair(stack: [Tag]) -> List<Spelling>? {
  pair = try pair_in(stack)
  in_row(pair, pair)
}

// Returns the spellings of a stack that's just a bare -r and a --recipient that needs an argument,
// in either order. Those two share as if they were in one label.
fn pair_in(stack: [Tag]) -> List<Spelling>? {
  [above, below] = stack else return none
  ([first], [second]) = (above.spellings[..], below.spellings[..]) else return none
  if may_borrow(first, second) or may_borrow(second, first) { [first, second] } else { none }
}

fn may_borrow(short: Spelling, long: Spelling) -> Bool {
  is_short(short.name.text)
    and short.argument is none
    and names.has_two_hyphens(long.name.text)
    and not long.may_lack_argument()
}

// `row` is those of the label's spellings that are one option. An argument that's optional isn't
// shared, since in "-F, --classify[=WHEN]" the short spelling often takes none.
pub fn in_row(row: [Spelling], label: [Spelling]) -> List<Spelling> {
  // Sharing changes no name, and no argument that a spelling shows.
  claim result.size == row.size
  claim every at in 0..row.size {
    result[at].name == row[at].name and (row[at].argument is none or result[at] == row[at])
  }

  // Each argument has the name and the line of one that the row shows.
  claim every spelling in result {
    if spelling.argument is some(argument) {
      any source in row { shows(source, argument) }
    }
  }

  // Nothing is left with no argument if all the long spellings need one to be supplied.
  claim if (every each in label { is_short(each.name.text) or needs_supplying(each) })
      and (every each in row { label.has(each) })
      and (any each in row { not is_short(each.name.text) }) {
    every spelling in result { spelling.argument is not none }
  }

  longs_need_one = label.all(each => is_short(each.name.text) or not each.may_lack_argument())
  if longs_need_one and row.any(each => not is_short(each.name.text)) {
    with_long_arguments(row)
  } else {
    with_only_argument(row)
  }
}

spec fn needs_supplying(spelling: Spelling) -> Bool {
  spelling.argument is some(argument) and not argument.is_optional and not argument.is_fixed
}

// In "-S, --since=FROM, -U, --until=TO", a short spelling goes with the long one after it, or with
// the last if there's none.
fn with_long_arguments(spellings: [Spelling]) -> List<Spelling> {
  claim result.size == spellings.size
  claim if every each in spellings { is_short(each.name.text) or needs_supplying(each) } {
    every at in 0..result.size { result[at].argument is not none }
  }

  var long =
    spellings.find_last_where(each => not is_short(each.name.text)) else panic("there's one")
  var shared = copy spellings
  for at, spelling in reverse spellings {
    invariant 0 <= long < spellings.size and not is_short(spellings[long].name.text)

    if not is_short(spelling.name.text) { long = at }
    if spelling.argument is none
        and spellings[long].argument is some(argument)
        and not argument.is_fixed {
      shared[at].argument = Argument { ..argument, joint: :separate }
    }
  }

  shared
}

// In "-o, --out, --output=FILE", the argument is written once for all.
fn with_only_argument(spellings: [Spelling]) -> List<Spelling> {
  [carrier] = spellings.filter(spelling => spelling.argument is not none)[..] else return spellings
  argument = carrier.argument else panic("it has one")
  is_shared = not argument.is_optional
    and not argument.is_fixed
    and (spellings.size == 2 or spellings.last() == carrier)
    and spellings.count(spelling => spelling.name.text == carrier.name.text) == 1
  if not is_shared { return spellings }
  spellings.map(spelling => {
    if spelling.argument is not none { return spelling }
    keeps_joint = argument.joint == :equals and not is_short(spelling.name.text)
    Spelling {
      ..spelling,
      argument: Argument { ..argument, joint: if keeps_joint { :equals } else { :separate } },
    }
  })
}
