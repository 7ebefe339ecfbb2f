import shlex

fn all_words(line: Str) -> List<Text> {
  typed = split(line)
  typed.earlier + [typed.last]
}

test all_words {
  ""                   => [""]
  "  "                 => [""]
  " x  -a"             => ["x", "-a"]
  "x\t-a\n"            => ["x", "-a", ""]
  `x '' "" `           => ["x", "", "", ""]
  `x '7 -- A' "n`      => ["x", "7 -- A", "n"]
  `x 'a "b `           => ["x", `a "b `]
  `x a\ `              => ["x", "a "]
  `x -\`               => ["x", "-"]
  `x '-\`              => ["x", `-\`]
  `x "\a\$\"\\" -'é'?` => ["x", `\a$"\`, "-é?"]
  "x \\\n -\\\na"      => ["x", "-a"]
  `x $HOME ~ * #a $'b` => ["x", "$HOME", "~", "*", "#a", "$b"]
}

table Key | text: Str {
  letter  | "a"
  space   | " "
  newline | "\n"
  single  | "'"
  double  | "\""
  escape  | "\\"
}

test "a finished line splits as the library splits it" (keys: List<Key>) {
  line = "{keys.map(key => key.text).join("")}z"
  closed = shlex.split(line) else shlex.split("{line}'") else shlex.split("{line}\"")
  expect closed == all_words(line)
}
