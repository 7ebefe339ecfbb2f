// Writes what was inferred as JSON, for other programs.
import json { Json }
import ./compare { Disagreement }
import ./glyphs { text_of }
import ./manual { Manual }
import ./report
import ./rows
import ./spellings

data Document { options: List<Option>, disagreements: List<Finding>? }
data Option { spellings: List<Spelling>, choices: List<Choice>, description: Text }
data Spelling { name: Text, line: Int, argument: Argument? }
data Argument { name: Text?, line: Int, optional: Bool, joint: Text }
data Choice { value: Text, line: Int }
data Finding { kind: Text, option: Text, message: Text }

Document is Json { writes_null = true }
Spelling is Json { writes_null = true }
Argument is Json { writes_null = true }

pub fn text(manual: Manual) -> Text { "{json.pretty(json.encode(document(manual)))}\n" }

spec fn is_copy(copied: Option, option: rows.Option) -> Bool {
  copied.choices.map(choice => (choice.value, choice.line))
      == option.choices.map(choice => (choice.text, choice.line))
    and copied.spellings.size == option.spellings.size
    and every at, spelling in option.spellings {
      each = copied.spellings[at]
      each.name == spelling.name.text
        and each.line == spelling.name.line
        and each.argument?.line == spelling.argument?.line
    }
}

fn document(manual: Manual) -> Document {
  // It has the same options in the same order, with the same spellings, choices and lines.
  claim result.options.size == manual.options.size
  claim every at, option in manual.options { is_copy(result.options[at], option) }
  claim result.disagreements?.size == manual.disagreements?.size

  Document {
    options: manual.options.map(option => exported_option(option)),
    disagreements: manual.disagreements.map(all => all.map(disagreement => finding(disagreement))),
  }
}

fn exported_option(option: rows.Option) -> Option {
  Option {
    spellings: option.spellings.map(spelling => Spelling {
      name: spelling.name.text,
      line: spelling.name.line,
      argument: spelling.argument.map(argument => exported_argument(argument)),
    }),
    choices: option.choices.map(choice => Choice { value: choice.text, line: choice.line }),
    description: option.description,
  }
}

fn exported_argument(argument: spellings.Argument) -> Argument {
  Argument {
    name: if argument.written.is_empty() { none } else { text_of(argument.written) },
    line: argument.line,
    optional: argument.is_optional,
    joint: argument.joint.name,
  }
}

fn finding(disagreement: Disagreement) -> Finding {
  message = report.explain(disagreement)
  match disagreement {
    :undefined(shown, _) => Finding { kind: "undefined", option: shown.text, message }
    :not_shown(defined) => Finding { kind: "not_shown", option: defined.text, message }
    :argument(shown, _) => Finding { kind: "argument", option: shown.name.text, message }
    :choice(option, _) => Finding { kind: "choice", option, message }
  }
}
