// Whole pages, and the tables that are printed for them.
import ./manual

fn printed(lines: [Str]) -> Text { text(manual.read(".TH X 1\n{lines.join("\n")}\n")) }

test "the labels of killall, less and pod2text read as if they had no form such as -NUM" {
  page = [
    ".SH OPTIONS",
    ".TP",
    `\fB\-s\fP, \fB\-\-signal\fP, \fB\-\fISIGNAL\fP`,
    "Send this signal.",
    ".TP",
    `\-z\fIn\fP or \-\-window=\fIn\fP or \-\fIn\fP`,
    "Set the window size.",
    ".TP",
    `\fB\-w\fR, \fB\-\-width=\fR\fIwidth\fR, \fB\-\fR\fIwidth\fR`,
    "Wrap there.",
  ]
  expect printed(page) == """
    LINE  OPTION                   ARGUMENT           DESCRIPTION
       4  -s, --signal                                Send this signal.
       7  -zn, --window=n          required, line 7   Set the window size.
      10  -w width, --width=width  required, line 10  Wrap there.

    The page has no usage summary to compare with.

    """
}

test "each short spelling has the argument of the next long one, and the summary is held to that" {
  page = [
    ".SH SYNOPSIS",
    ".B x",
    `[\fB\-S\fR \fIAWAL\fR] [\fB\-U\fR]`,
    ".SH OPTIONS",
    ".TP",
    `\fB\-S\fR, \fB\-\-sejak\fR=\fIAWAL\fR, \fB\-U\fR, \fB\-\-hingga\fR=\fIAKHIR\fR`,
    "Batasi tanggalnya.",
  ]
  expect printed(page) == """
    LINE  OPTION                            ARGUMENT          DESCRIPTION
       7  -S AWAL, --sejak=AWAL, -U AKHIR,  required, line 7  Batasi tanggalnya.
       7    --hingga=AKHIR                  required, line 7

    1 disagreement with the usage summary:
      line 4: the summary has -U, but line 7 defines -U AKHIR

    """
}

test "a short spelling after the long ones has the argument of the last" {
  page = [
    ".SH OPTIONS",
    ".TP",
    `\fB\-\-newer\fR=\fIDATE\fR, \fB\-\-after\fR=\fIDAY\fR, \fB\-N\fR`,
    "Only newer files.",
  ]
  expect printed(page) == """
    LINE  OPTION                             ARGUMENT          DESCRIPTION
       4  --newer=DATE, --after=DAY, -N DAY  required, line 4  Only newer files.

    The page has no usage summary to compare with.

    """
}

test "values and optional arguments aren't shared, and find's -perm keeps its -mode" {
  page = [
    ".SH OPTIONS",
    ".TP",
    `\fB\-C\fR, \fB\-\-check\fR=\fI\,quiet\/\fR, \fB\-\-check\fR=\fI\,silent\/\fR`,
    "Check quietly.",
    ".TP",
    `\fB\-F\fR, \fB\-\-color\fR[=\fIWHEN\fR], \fB\-\-colour\fR[=\fIWHEN\fR]`,
    "Use color.",
    ".TP",
    `\-perm \-\fImode\fR`,
    "All of these bits are set.",
    ".TP",
    `\fB\-h\fR, \fB\-\-help\fR, \fB\-?\fR`,
    "Show help.",
  ]
  expect printed(page) == """
    LINE  OPTION                             ARGUMENT           DESCRIPTION
       4  -C, --check=quiet, --check=silent  required, line 4   Check quietly.
                                                                choices: quiet, silent (line 4)
       7  -F, --color[=WHEN],                optional, line 7   Use color.
       7    --colour[=WHEN]                  optional, line 7
      10  -perm -mode                        required, line 10  All of these bits are set.
      13  -h, --help, -?                                        Show help.

    The page has no usage summary to compare with.

    """
}
