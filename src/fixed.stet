// Tells a value that a label writes out, as in --color=never, from a name that stands for one.
import ./definitions { Definition }
import ./glyphs { text_of }
import ./names { is_short }
import ./sharing
import ./spellings { Argument, shows }
import ./tags { Tag }
import ./values

pub spec fn is_marked_from(before: Definition, after: Definition) -> Bool {
  after.body == before.body
    and after.tags.size == before.tags.size
    and every at, tag in after.tags { is_tag_marked_from(before.tags[at], tag) }
}

spec fn is_tag_marked_from(before: Tag, after: Tag) -> Bool {
  after.spellings.size == before.spellings.size and every at, spelling in after.spellings {
    own = before.spellings[at]
    spelling.name == own.name and if spelling.argument is some(argument) { shows(own, argument) }
  }
}

// Fonts don't settle this, since generated pages put whatever follows "=" in italics. But a page
// gives an option's argument one name, so small words that differ from label to label are values,
// unless the same bare spelling is beside them, since it can't stand for both.
pub fn mark(edit defined: [Definition]) {
  // No name, argument or line changes.
  claim every at, definition in defined { is_marked_from((old defined)[at], definition) }

  var written = Map<Text, Set<Text>>()
  for definition in defined {
    for tag in definition.tags {
      for spelling in tag.spellings {
        argument = spelling.argument else continue
        written.get_or_insert(spelling.name.text, Set()).add(text_of(argument.written))
      }
    }
  }

  varying = beside_several_arguments(defined)
  for edit definition in defined {
    for at in 0..definition.tags.size {
      group = sharing.group_of(definition.tags, at)
      has_bare = group.any(spelling => spelling.argument is none)
      has_varying = group.any(spelling => varying.has(spelling.name.text))
      for edit spelling in definition.tags[at].spellings {
        differs = written.get(spelling.name.text) is some(seen) and seen.size > 1
        if edit spelling.argument is some(argument) {
          argument.is_fixed = differs and not has_varying and could_be_value(argument, has_bare)
        }
      }
    }
  }
}

// Returns the short spellings that are shown with no argument, in labels whose first arguments
// differ.
fn beside_several_arguments(defined: [Definition]) -> Set<Text> {
  // An argument may be huge, so each spelling keeps only its number.
  var numbers = Map<Text, Int>(), first_numbers = Map<Text, Int>(), varying = Set<Text>()
  for definition in defined {
    for at in 0..definition.tags.size {
      group = sharing.group_of(definition.tags, at)
      argument = group.first_where(each => each.argument is not none)?.argument else continue
      next_number = numbers.size
      number = numbers.get_or_insert(text_of(argument.written), next_number)
      for spelling in group {
        name = spelling.name.text
        if spelling.argument is not none or not is_short(name) { continue }
        if first_numbers.get_or_insert(name, number) != number { varying.add(name) }
      }
    }
  }

  varying
}

// An italic word only counts where it could be what a bare spelling means: "-p, --style=slash".
fn could_be_value(argument: Argument, has_bare: Bool) -> Bool {
  value = values.whole_value(argument.written) else return false
  text = value.quote.text
  argument.joint == :equals
    and not argument.is_optional
    and text == text.lower_ascii()
    and not values.is_placeholder(text, has_sign: value.is_italic)
    and (has_bare or not value.is_italic)
}
