import ./helpers { names_in }
import ./manual

test "a label in square brackets reads as it would without them, wherever it is" {
  label = each(
    `\fB-d\fR \fIdir\fR`,
    `\fB-v, --verbose\fR`,
    `\fB--color\fR[=\fIWHEN\fR]`,
    `\fB--\fR[\fBno-\fR]\fBsign\fR`,
    `\fB--example\fR`,
    `\fB-m\fR {on|off}: Pick.`,
    `\fB-l\fR of ls(1)`,
  )
  entry = each(".TP\n#", ".IP \"#\"", ".TP\n--all=X\n.TQ\n#")
  before = each("", "For example:\n", ".TP\n-a\nAll.\n.RS\n", "See also\n.PP\n-y\n.RS\nYes.\n.RE\n")
  page = ".SH OPTIONS\n{before}{entry}\nText."
  expect manual.read(page.replace("#", each("[{label}]", "[ {label} ]")))
    == manual.read(page.replace("#", label))
}

test "a label in brackets defines nothing unless it's a tag, wholly in them and in bold" {
  label = each(`[\fI-password\fR]`, `\fB[-]arp`, "[-a]", `\fB[-a] [-b]`, `\fB[-a] x`, `\fB[[-a]]`)
  expect names_in(".SH OPTIONS\n.TP\n{label}\nText.") == []
  expect names_in(".SH OPTIONS\n.TP\n{each(`\fB(-a)`, `\fB[x -a]`, `[\fB-\fIN\fR]`)}\nText.") == []
  entry = each(".HP\n#\n.IP\nText.", ".PP\n#\n.RS\nText.\n.RE", ".SS #\nText.")
  expect names_in(".SH OPTIONS\n{entry.replace("#", `\fB[-a]`)}") == []
}

test "a summary's labels keep their brackets" {
  page = ".SH SYNOPSIS\n.TP\n\\fB[-a]\nx\n.SH OPTIONS\n.TP\n-a X\nText."
  expect manual.read(page).disagreements is some([:argument(_, _)])
}
