// Pieces of roff that tests make pages from, and a writer that counts a page's lines.

pub data Writer { page: Text = "", line: Int = 0 }

// Returns the number of the last line that it wrote.
pub fn Writer.write(edit self, lines: Str) -> Int {
  @page.add("{lines}\n")
  @line += lines.count("\n") + 1
  @line
}

// Ways to mention an option without defining it.
pub table Decoy | before: Str                   | after: Str {
  prose         | ".PP\nSee also the option"    | "of other(1)."
  code          | ".PP\n.nf"                    | ".RS\ntext\n.RE\n.fi"
  example       | ".EX\n.TP"                    | "text\n.EE"
  tabular       | ".TS\n.TP"                    | "text\n.TE"
  lead_in       | ".PP\nFor example:\n.RS\n.TP" | "text\n.RE"
  level_lead_in | ".PP\nMisalnya:\n.TP"         | "text\n.PP\nmore"
  subsection    | ".SS Examples\n.TP"           | "text\n.SS More"
  examples      | ".SH CONTOH\n.TP"             | "text\n.SH MORE"
  references    | ".SH \"SEE ALSO\"\n.PP"       | ".RS\ntext\n.RE\n.SH MORE"
  ignored       | ".ig\n.TP"                    | "text\n.."
  typeset_only  | ".if t \\\{\\\n.TP"           | "text\n.\\}"
}

// Pieces of roff, which in any order reach far more of the reader than random bytes do.
const fragments: List<Text> = [
  "\n.SH OPTIONS\n",
  "\n.SH SYNOPSIS\n",
  "\n.SS ",
  "\n.TP\n",
  "\n.TP\n-a",
  "\n.TP\n-a X\n",
  "\n.TQ\n",
  "\n.IP ",
  "\n.HP\n",
  "\n.PP\n",
  "\n.RS\n",
  "\n.RE\n",
  "\n.BI ",
  "\n.OP ",
  "\n.nf\n",
  "\n.in +1\n",
  "\n.if ",
  "\n.ie n ",
  "\n.el ",
  "\n.de x\n",
  "\n..\n",
  "\n.x ",
  "\n.ds y ",
  "\n.tr ",
  "\n",
  " ",
  "-",
  "-a",
  "--b",
  "--no-b",
  "[no-]",
  "=",
  "[",
  "]",
  "\{",
  "}",
  "(",
  ")",
  "<",
  ">",
  "|",
  ", ",
  ": ",
  ". ",
  " - ",
  "\"",
  "'",
  "?",
  "•",
  "é",
  "X",
  "on",
  "on|X",
  "one of on or\nX.",
  "\\\n",
  " or ",
  "one of ",
  "Takes an argument",
  "Example",
  `\`,
  `\fB`,
  `\fI`,
  `\c`,
  `\{`,
  `\}`,
  `\*y`,
  `\$1`,
  `\(`,
  `\s`,
  `\h'`,
  `\N'27'`,
  "\u{1b}",
  "\u{202e}",
]

pub fn mixed(picks: [List<u16>]) -> Text {
  picks.flat_map(group => group.map(pick => fragments[Int(pick) % fragments.size])).join("")
}
