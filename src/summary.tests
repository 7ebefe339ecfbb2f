import ./helpers { blocks_of }
import ./spellings { Spelling }

fn summarize(text: Str) -> Summary { read(blocks_of(text), []) }

// A question mark follows an option that may or may not have an argument.
fn shown_in(text: Str) -> Text {
  summarize(text).uses
    .map(use => match use.shown {
      :no_argument => use.name.text
      :unclear => "{use.name.text}?"
      :argument(argument) => Spelling { name: use.name, argument }.usage()
    })
    .join("; ")
}

test "brackets show whether an option has an argument" {
  expect shown_in("cp [-a] [ -b ] [-o file] [--color[=WHEN]] [-u<mode>] [-m on|off] file")
    == "-a; -b; -o file; --color[=WHEN]; -u<mode>; -m on|off"
}

test "outside brackets, the word after an option may be an operand" {
  expect shown_in("grep -e pattern --file=FILE") == "-e?; --file=FILE"
  expect shown_in("git [(-c | -C) <commit>] [-o|--out file]") == "-c?; -C?; -o?; --out file"
}

test "options inside another's brackets are found" {
  expect shown_in(`x [-a [-b]] [-c[-d]] [--[no-]e] [-f {-g|-h}]`)
    == "-a?; -b; -c?; -d; --e; --no-e?; -f?; -g?; -h?"
}

test "a bundle may have a question mark" { expect shown_in("x [-d?V] [-?h]") == "-d?V; -?h" }

test "a hyphen inside a word starts no option" {
  expect shown_in("git-add [--] [-] <tree-ish> [<n>-1]") == ""
}

test "a word may stand for all the options" {
  expect summarize(
    each("ls [OPTION]...", "man [man options]", "x (<options>)", "x [-option ...]", "y [pilihan]")
  ).has_catch_all
  expect summarize(each("x -[options]", `x -\fIflags`)).has_catch_all
  expect not summarize("x [--options] [-o option]").has_catch_all
}

test "a bracket that's never closed hides no later option" {
  expect shown_in("x [-a <b] [-c] -d[e [-f]") == "-a?; -c; -d?; -f"
}
