import ./helpers { left_out_of, names_in }
import ./manual

// Each might be read as an option, a value, a lead-in, a reference or the end of a sentence.
const default_values: List<Text> = [
  "",
  "3600",
  `\(dq~a: b\(dq`,
  `\fB-z\fR, --no-all`,
  "a|b",
  "[x]",
  "ls(1)",
  ".",
  "a few more words; default=again",
  `\(dqfor example:\(dq`,
]

test "a default at the end of a label changes nothing in the findings" {
  label = each(
    `\fB--all\fR`,
    `\fB--all\fR=\fIX\fR, \fB-a\fR \fIX\fR`,
    `\fB--all\fR=[\fIX\fR,...]`,
    `\fB--all\fR=on|off`,
  )
  entry = each(
    ".TP\n#\nText.",
    ".IP \"#\"\nText.",
    ".TP\n[#]\nText.",
    ".TP\n\"#\"\nText.",
    ".TP\n#\n.TQ\n--every\nText.",
    ".HP\n#\n.IP\nText.",
    ".HP\n#\nSome words of text.",
    ".PP\n#\n.RS\nText.\n.RE",
    ".PP\n#\n.br\n--every\n.RS\nText.\n.RE",
    ".IP \\(bu\n#: Text.",
    ".SS \"#\"\nText.",
    "For example:\n.PP\n#\n.RS\nText.\n.RE",
  )
  page = ".SH SYNOPSIS\nx [--all[=X]]\n.SH OPTIONS\n{entry}\n.TP\n-b\nNext."
  expect manual.read(page.replace("#", "{label}; default={each(default_values)}"))
    == manual.read(page.replace("#", label))
}

test "a default changes nothing after prose, quotes or brackets, nested or by an open .RS" {
  page = each(
    ".TP\n--all Shows all of them#\nText.",
    ".TP\n--all: Shows all#\nText.",
    ".TP\n\"--all\"#\nText.",
    ".TP\n[\\fB--all\\fR]#\nText.",
    ".TP\n-(, --all#\nText.",
    ".TP\n--all=X\nPick.\n.RS\n.TP\non#\nYes.\n.TP\noff\nNo.\n.RE",
    ".TP\n-a\nAll.\n.RS\n.TP\n[\\fB-b\\fR]#\nText.",
    ".TP\n-a#\n.RS\n.TP\n-b\nText.",
  )
  default = "; default={each(default_values + [":", "(", "a: b", "a - b"])}"
  expect manual.read(".SH OPTIONS\n{page.replace("#", default)}")
    == manual.read(".SH OPTIONS\n{page.replace("#", "")}")
}

test "a default in an argument's brackets, in a description or in the summary stays" {
  argument = each("<n; default=1>", "\{n; default=1}", "n;default=1")
  expect manual.read(".SH OPTIONS\n.TP\n--all={argument}").options[0].spellings[0].usage()
    == "--all={argument}"

  text = each("Sets how many there are; default=1", "-a 2 is quick; default=1")
  entry = each(".TP\n-a N\n#", ".HP\n-a N\n.IP\n#", ".IP \\(bu\n\\fB-a\\fR N: #", ".SS -a\n#")
  expect manual.read(".SH OPTIONS\n{entry.replace("#", text)}").options[0].description == text
  expect manual.read(
    ".SH OPTIONS\n.HP\n-a\nSets how many there are; default=1"
  ).options[0].description == "Sets how many there are; default=1"

  usage = ".SH SYNOPSIS\n{each(".TP", ".HP")}\n--all=N; default=1 [-z]\n.SH OPTIONS\n.TP\n--all=N"
  expect manual.read(usage).disagreements is some([:undefined(shown, _)]) and shown.text == "-z"
}

test "a sentence with a default in it is still a lead-in" {
  page = ".SH OPTIONS\n-a N; default=1. For example:\n{each("", ".RS\n")}.TP\n-z\nZap."
  expect (names_in(page), left_out_of(page)) == ([], ["-z"])
}
