// Whole pages, and the tables that are printed for them.
import ./manual

fn printed(lines: [Str]) -> Text { text(manual.read(".TH X 1\n{lines.join("\n")}\n")) }

test "the labels of killall, less and pod2text read as if they had no form such as -NUM" {
  page = [
    ".SH OPTIONS",
    ".TP",
    `\fB\-s\fP, \fB\-\-signal\fP, \fB\-\fISIGNAL\fP`,
    "Send this signal.",
    ".TP",
    `\-z\fIn\fP or \-\-window=\fIn\fP or \-\fIn\fP`,
    "Set the window size.",
    ".TP",
    `\fB\-w\fR, \fB\-\-width=\fR\fIwidth\fR, \fB\-\fR\fIwidth\fR`,
    "Wrap there.",
  ]
  expect printed(page) == """
    LINE  OPTION                   ARGUMENT           DESCRIPTION
       4  -s, --signal                                Send this signal.
       7  -zn, --window=n          required, line 7   Set the window size.
      10  -w width, --width=width  required, line 10  Wrap there.

    The page has no usage summary to compare with.

    """
}
