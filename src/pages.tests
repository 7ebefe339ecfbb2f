// Whole pages, and what the command prints for them, by subject.
import server/scenarios
import ./commands { expect_json, expect_suggestions, expect_table, warning }

// Labels

test "a label that's wholly in square brackets defines its option" with scenarios {
  page = `
    .TH X 1
    .SH SYNOPSIS
    .B x
    [\fB\-d\fP \fIexdir\fP] [\fB\-v\fP]
    .SH ARGUMENTS
    .IP [\fB\-d\fP\ \fIexdir\fP]
    Extract there.
    .TP
    .B "[\-v]"
    Say more.
    .IP [\fI\-password\fP]
    The password.
    .TP
    .B [\-]arp
    Use ARP or not.
    `
  printed = `
    LINE  OPTION    ARGUMENT          DESCRIPTION
       6  -d exdir  required, line 6  Extract there.
       9  -v                          Say more.

    No disagreements with the usage summary.
    `
  expect_table(page, printed)
}

test "a long name in brackets after a short one is another spelling" with scenarios {
  page = `
    .TH X 1
    .SH OPTIONS
    .TP
    \fB\-f\fR [ \fB\-\-file\fR ] arg
    The data file.
    .TP
    \fB\-h\fR [ \fB\-\-help\fR ]
    Show help.
    .TP
    \fB\-j\fR \fIfile\fR [\fB\-o\fR \fIoffset\fR]
    Show its devices.
    `
  printed = `
    LINE  OPTION              ARGUMENT           DESCRIPTION
       4  -f arg, --file arg  required, line 4   The data file.
       7  -h, --help                             Show help.
      10  -j file             required, line 10  Show its devices.

    The page has no usage summary to compare with.
    `
  expect_table(page, printed)
}

test "a default after the choices is no part of the argument" with scenarios {
  page = `
    .TH X 1
    .SH OPTIONS
    .TP
    \fB\-\-cache\-sim=no|yes [yes] \fR
    Simulate the cache.
    .TP
    \fB\-\-leak=<no|yes> [no] \fR
    Find leaks.
    `
  printed = `
    LINE  OPTION              ARGUMENT          DESCRIPTION
       4  --cache-sim=no|yes  required, line 4  Simulate the cache.
                                                choices: no, yes (line 4)
       7  --leak=<no|yes>     required, line 7  Find leaks.
                                                choices: no, yes (line 7)

    The page has no usage summary to compare with.
    `
  expect_table(page, printed)
}

test "a value may start with a hyphen" with scenarios {
  page = `
    .TH X 1
    .SH OPTIONS
    .TP
    .B \-mattr=a1,+a2,\-a3,...
    Set attributes.
    .TP
    \fB\-\-level\fR=1|0|\-1
    Set the level.
    .TP
    \fB\-P\fR \fI\-option\fR
    Pass it on.
    .TP
    \fB\-\-out\fR=\fIFILE\fR,\fB\-o\fR \fIFILE\fR
    Write there.
    `
  printed = `
    LINE  OPTION                 ARGUMENT           DESCRIPTION
       4  -mattr=a1,+a2,-a3,...  required, line 4   Set attributes.
       7  --level=1|0|-1         required, line 7   Set the level.
                                                    choices: 1, 0, -1 (line 7)
      10  -P -option             required, line 10  Pass it on.
      13  --out=FILE, -o FILE    required, line 13  Write there.

    The page has no usage summary to compare with.
    `
  expect_table(page, printed)
}

test "a label reads as if its default weren't written" with scenarios {
  page = `
    .TH X 1
    .SH SYNOPSIS
    \fBx\fR [\fB\-\-sort\-by\fR=[\fIFIELD\fR,...]] [\fB\-\-duration\fR=\fITIME\fR] [\fB\-\-zone\fR=\fIZONE\fR]
    .SH FLAGS
    .TP
    \fB\-\-sort\-by\fR=[\fIFIELD\fR,...]; default="~timestamp"
    Sort by these.
    .TP
    \fB\-\-duration\fR=\fITIME\fR, \fB\-d\fR \fITIME\fR; default=3600
    Wait this long.
    .TP
    \fB\-\-zone\fR=\fIZONE\fR; default="\-"
    Use this zone.
    `
  printed = `
    LINE  OPTION                    ARGUMENT           DESCRIPTION
       6  --sort-by[=FIELD,...]     optional, line 6   Sort by these.
       9  --duration=TIME, -d TIME  required, line 9   Wait this long.
      12  --zone=ZONE               required, line 12  Use this zone.

    No disagreements with the usage summary.
    `
  expect_table(page, printed)
}

test "the labels of killall, less and pod2text read as if they had no -NUM" with scenarios {
  page = `
    .TH X 1
    .SH OPTIONS
    .TP
    \fB\-s\fP, \fB\-\-signal\fP, \fB\-\fISIGNAL\fP
    Send this signal.
    .TP
    \-z\fIn\fP or \-\-window=\fIn\fP or \-\fIn\fP
    Set the window size.
    .TP
    \fB\-w\fR, \fB\-\-width=\fR\fIwidth\fR, \fB\-\fR\fIwidth\fR
    Wrap there.
    `
  printed = `
    LINE  OPTION                   ARGUMENT           DESCRIPTION
       4  -s, --signal                                Send this signal.
       7  -zn, --window=n          required, line 7   Set the window size.
      10  -w width, --width=width  required, line 10  Wrap there.

    The page has no usage summary to compare with.
    `
  expect_table(page, printed)
}

test "a comma inside an argument's brackets isn't its own, so -c is defined" with scenarios {
  page = `
    .TH X 1
    .SH OPTIONS
    .TP
    \fB\-\-color\fR={a,b},\fB\-c\fR
    Pick a color.
    `
  printed = `
    LINE  OPTION                   ARGUMENT          DESCRIPTION
       4  --color={a,b}, -c {a,b}  required, line 4  Pick a color.
                                                     choices: a, b (line 4)

    The page has no usage summary to compare with.
    `
  expect_table(page, printed)
}

// Arguments and choices

test "a short spelling takes the argument of the long one that it's stacked with" with scenarios {
  page = `
    .TH X 1
    .SH OPTIONS
    .TP
    .B \-\-recipient \fIname\fR
    .TQ
    .B \-r
    Encrypt for name.
    .PP
    \fB\-U\fR
    .br
    \fB\-\-pengguna=\fR\fINAMA\fR
    .RS 4
    Masuk sebagai NAMA.
    .RE
    `
  printed = `
    LINE  OPTION             ARGUMENT           DESCRIPTION
       4  --recipient name,  required, line 4   Encrypt for name.
       6    -r name          required, line 4
       9  -U NAMA,           required, line 11  Masuk sebagai NAMA.
      11    --pengguna=NAMA  required, line 11

    The page has no usage summary to compare with.
    `
  expect_table(page, printed)
}

test "an argument isn't shared in a larger stack, or if it's optional or written out"
    with scenarios {
  page = `
    .TH X 1
    .SH OPTIONS
    .TP
    .B \-A
    .TQ
    .B \-B
    .TQ
    .BI \-\-format= compatibility
    Choose the format.
    .TP
    .B \-x
    .TQ
    .B \-\-hex=non\-ascii
    Show some in hex.
    .TP
    .B \-\-hex=all
    Show all in hex.
    .TP
    .B \-F
    .TQ
    \fB\-\-color\fR[=\fIWHEN\fR]
    Use color.
    `
  printed = `
    LINE  OPTION                    ARGUMENT           DESCRIPTION
       4  -A,                                          Choose the format.
       6    -B,
       8    --format=compatibility  required, line 8
      11  -x,                                          Show some in hex.
      13    --hex=non-ascii         required, line 13  choices: non-ascii (line 13)
      16  --hex=all                 required, line 16  Show all in hex.
                                                       choices: all (line 16)
      19  -F,                                          Use color.
      21    --color[=WHEN]          optional, line 21

    The page has no usage summary to compare with.
    `
  expect_table(page, printed)
}

test "a plain word such as nama is a value, unless it's the option's only argument" with scenarios {
  page = `
    .TH X 1
    .SH PILIHAN
    .TP
    \fB\-n\fR, \fB\-\-urut=nama\fR
    Urut menurut nama.
    .TP
    \fB\-t\fR, \fB\-\-urut=tanggal\fR
    Urut menurut tanggal.
    .TP
    \fB\-\-kolom=nama|nilai|absen\fR
    Pilih kolom.
    .TP
    \fB\-g\fR, \fB\-\-guru=nama\fR
    Pilih guru.
    .TP
    \fB\-\-kelas\fR=\fInama\fR|\fBsemua\fR
    Pilih kelas.
    `
  printed = `
    LINE  OPTION                    ARGUMENT           DESCRIPTION
       4  -n, --urut=nama           required, line 4   Urut menurut nama.
                                                       choices: nama (line 4)
       7  -t, --urut=tanggal        required, line 7   Urut menurut tanggal.
                                                       choices: tanggal (line 7)
      10  --kolom=nama|nilai|absen  required, line 10  Pilih kolom.
                                                       choices: nama, nilai, absen (line 10)
      13  -g nama, --guru=nama      required, line 13  Pilih guru.
      16  --kelas=nama|semua        required, line 16  Pilih kelas.
                                                       choices: semua (line 16)

    The page has no usage summary to compare with.
    `
  expect_table(page, printed)
  expect_suggestions(page, "x -n --urut=", ["--urut=nama", "--urut=tanggal"])
}

test "a short spelling has the next long one's argument, even for the summary" with scenarios {
  page = `
    .TH X 1
    .SH SYNOPSIS
    .B x
    [\fB\-S\fR \fIAWAL\fR] [\fB\-U\fR]
    .SH OPTIONS
    .TP
    \fB\-S\fR, \fB\-\-sejak\fR=\fIAWAL\fR, \fB\-U\fR, \fB\-\-hingga\fR=\fIAKHIR\fR
    Batasi tanggalnya.
    `
  printed = `
    LINE  OPTION                            ARGUMENT          DESCRIPTION
       7  -S AWAL, --sejak=AWAL, -U AKHIR,  required, line 7  Batasi tanggalnya.
       7    --hingga=AKHIR                  required, line 7

    1 disagreement with the usage summary:
      line 4: the summary has -U, but line 7 defines -U AKHIR
    `
  expect_table(page, printed)
}

test "a short spelling after the long ones has the argument of the last" with scenarios {
  page = `
    .TH X 1
    .SH OPTIONS
    .TP
    \fB\-\-newer\fR=\fIDATE\fR, \fB\-\-after\fR=\fIDAY\fR, \fB\-N\fR
    Only newer files.
    `
  printed = `
    LINE  OPTION                             ARGUMENT          DESCRIPTION
       4  --newer=DATE, --after=DAY, -N DAY  required, line 4  Only newer files.

    The page has no usage summary to compare with.
    `
  expect_table(page, printed)
}

test "values and optional arguments aren't shared, and -perm keeps its -mode" with scenarios {
  page = `
    .TH X 1
    .SH OPTIONS
    .TP
    \fB\-C\fR, \fB\-\-check\fR=\fI\,quiet\/\fR, \fB\-\-check\fR=\fI\,silent\/\fR
    Check quietly.
    .TP
    \fB\-F\fR, \fB\-\-color\fR[=\fIWHEN\fR], \fB\-\-colour\fR[=\fIWHEN\fR]
    Use color.
    .TP
    \-perm \-\fImode\fR
    All of these bits are set.
    .TP
    \fB\-h\fR, \fB\-\-help\fR, \fB\-?\fR
    Show help.
    `
  printed = `
    LINE  OPTION                             ARGUMENT           DESCRIPTION
       4  -C, --check=quiet, --check=silent  required, line 4   Check quietly.
                                                                choices: quiet, silent (line 4)
       7  -F, --color[=WHEN],                optional, line 7   Use color.
       7    --colour[=WHEN]                  optional, line 7
      10  -perm -mode                        required, line 10  All of these bits are set.
      13  -h, --help, -?                                        Show help.

    The page has no usage summary to compare with.
    `
  expect_table(page, printed)
}

test "an argument may be stated in a sentence, and its choices in a paragraph" with scenarios {
  page = `
    .TH X 1
    .SH OPTIONS
    .TP
    .B \-\-ask
    Ask first.
    Takes a boolean argument.
    .TP
    \fB\-\-color\fR[=\fIWHEN\fR]
    Use color.
    .PP
    The WHEN argument defaults to 'always' and can also be 'auto' or 'never'.
    `
  printed = `
    LINE  OPTION          ARGUMENT          DESCRIPTION
       4  --ask …         required, line 6  Ask first.
       8  --color[=WHEN]  optional, line 8  Use color.
                                            choices: always, auto, never (line 11)

    The page has no usage summary to compare with.
    `
  expect_table(page, printed)
}

// Lead-ins

test "an example's list goes on where its style changes" with scenarios {
  page = `
    .TH X 1
    .SH OPTIONS
    .TP
    .B \-a
    Show all.
    .PP
    For example:
    .TP
    .B \-y
    One example.
    .PP
    .B \-w
    .RS
    Another example.
    .RE
    .PP
    There is one more option.
    .TP
    .B \-c
    Count.
    `
  printed = `
    LINE  OPTION  ARGUMENT  DESCRIPTION
       4  -a                Show all.
      19  -c                Count.

    The page has no usage summary to compare with.
    `
  expect_table(page, printed, warning(9, "-y"))
}

test "a list that a lead-in keeps out of the table is warned of" with scenarios {
  page = `
    .TH X 1
    .SH PILIHAN
    .TP
    .B \-q
    Diam.
    .PP
    Opsi berikut menerima ukuran, misalnya 5K:
    .TP
    .BI \-\-batas= UKURAN
    Batasi ukurannya.
    `
  printed = `
    LINE  OPTION  ARGUMENT  DESCRIPTION
       4  -q                Diam.

    The page has no usage summary to compare with.
    `
  expect_table(page, printed, warning(9, "--batas"))
}

test "a lead-in may start with an option's name" with scenarios {
  page = `
    .TH X 1
    .SH OPTIONS
    .TP
    .B \-a
    Show all.
    .PP
    \fB\-a\fR may be used with others. For example:
    .TP
    .B \-z
    One example.
    .PP
    There is one more option.
    .TP
    .B \-c
    Count.
    .PP
    \fB\-c\fR bisa digabung. Misalnya:
    .RS
    .TP
    .B \-y
    Contoh lain.
    .RE
    `
  printed = `
    LINE  OPTION  ARGUMENT  DESCRIPTION
       4  -a                Show all.
      14  -c                Count.

    The page has no usage summary to compare with.
    `
  expect_table(page, printed, warning(9, "-z") + warning(20, "-y"))
}

test "a lead-in in a description may start with an option's name" with scenarios {
  page = `
    .TH X 1
    .SH OPTIONS
    .TP
    .B \-\-color
    \fB\-\-color\fR can be combined. For example:
    .IP
    x \-\-no\-color
    .TP
    .B \-\-pager
    \fB\-\-pager\fR is the default. Use \-\-no\-pager to turn it off.
    `
  printed = `
    LINE  OPTION      ARGUMENT  DESCRIPTION
       4  --color               --color can be combined.
       9  --pager               --pager is the default.
      10  --no-pager            Use --no-pager to turn it off.

    The page has no usage summary to compare with.
    `
  expect_table(page, printed)
}

test "a label that's a lead-in adds a --no- option from after its list" with scenarios {
  page = `
    .TH X 1
    .SH OPTIONS
    .TP
    \fB\-\-mix\fR Mix them in, for example:
    .RS
    .TP
    .B \-z
    Zap.
    .TP
    .B \-\-no\-mix
    None.
    .RE
    .IP
    Use \-\-no\-mix to stop.
    .TP
    .B \-b
    Next.
    `
  printed = `
    LINE  OPTION    ARGUMENT  DESCRIPTION
       4  --mix               Mix them in, for example:
      14  --no-mix            Use --no-mix to stop.
      16  -b                  Next.

    The page has no usage summary to compare with.
    `
  expect_table(page, printed, warning(7, "-z"))
}

// Opposites, and added --no- options

test "a --no- option that a description names gets a row" with scenarios {
  page = `
    .TH X 1
    .SH OPTIONS
    .IP "\-a, \-\-append"
    Append to the target file.

    Giving it twice has no extra effect.
    Disable it again with \-\-no\-append.
    The last of \-\-append and \-\-no\-append wins.
    .IP "\-s, \-\-silent"
    Print nothing.
    `
  printed = `
    LINE  OPTION        ARGUMENT  DESCRIPTION
       3  -a, --append            Append to the target file.
       7  --no-append             Disable it again with --no-append.
       9  -s, --silent            Print nothing.

    The page has no usage summary to compare with.
    `
  expect_table(page, printed)
}

test "an added option has no argument or choices, and has the line of its name" with scenarios {
  page = `
    .TH X 1
    .SH PILIHAN
    .TP
    \fB\-\-warna\fR={selalu|otomatis}
    Warnai nilai rendah.
    Gunakan
    "\fB\-\-no\-warna\fR"
    untuk mematikannya.
    .TP
    \fB\-q\fR
    Diam.
    `
  printed = `
    LINE  OPTION                     ARGUMENT          DESCRIPTION
       4  --warna={selalu|otomatis}  required, line 4  Warnai nilai rendah.
                                                       choices: selalu, otomatis (line 4)
       7  --no-warna                                   Gunakan "--no-warna" untuk mematikannya.
      10  -q                                           Diam.

    The page has no usage summary to compare with.
    `
  expect_table(page, printed)
}

test "no option is added for another name, or for one that the table has" with scenarios {
  page = `
    .TH X 1
    .SH OPTIONS
    .TP
    .B \-\-cache
    Keep a cache.
    It makes \fB\-\-no\-cache\-dir\fR and \fB\-\-no\-Cache\fR errors.
    .TP
    .B \-\-pager
    Use a pager.
    Turn it off with \fB\-\-no\-pager\fR.
    .TP
    .B \-v
    Say more.
    .TP
    .B \-\-no\-pager
    Use no pager.
    `
  printed = `
    LINE  OPTION      ARGUMENT  DESCRIPTION
       4  --cache               Keep a cache.
       8  --pager               Use a pager.
      12  -v                    Say more.
      15  --no-pager            Use no pager.

    The page has no usage summary to compare with.
    `
  expect_table(page, printed)
}

test "added options are in page order, and are suggested like any other" with scenarios {
  page = `
    .TH X 1
    .SH OPTIONS
    .TP
    \fB\-\-color\fR, \fB\-\-colour\fR
    Use color.
    Disable it with \fI\-\-no\-colour\fR.
    So does \-\-no\-color.
    .TP
    .B \-\-now
    Start at once.
    `
  printed = `
    LINE  OPTION             ARGUMENT  DESCRIPTION
       4  --color, --colour            Use color.
       6  --no-colour                  Disable it with --no-colour.
       7  --no-color                   So does --no-color.
       9  --now                        Start at once.

    The page has no usage summary to compare with.
    `
  expect_table(page, printed)
  expect_suggestions(page, "x --no", ["--no-color", "--no-colour", "--now"])
}

test "a negation has its own row, with no short spelling or argument of the other's"
    with scenarios {
  page = `
    .TH X 1
    .SH OPTIONS
    .TP
    \fB\-\-edit\fR, \fB\-e\fR, \fB\-\-no\-edit\fR
    Edit the message.
    .TP
    \fB\-s\fR, \fB\-\-sign\fR=\fIKEY\fR, \fB\-\-no\-sign\fR
    Sign it.
    `
  printed = `
    LINE  OPTION              ARGUMENT          DESCRIPTION
       4  --edit, -e                            Edit the message.
       4  --no-edit                             The opposite of --edit.
       7  -s KEY, --sign=KEY  required, line 7  Sign it.
       7  --no-sign                             The opposite of --sign.

    The page has no usage summary to compare with.
    `
  expect_table(page, printed)
}

test "a --no- option is added from after an example, but not from a reference" with scenarios {
  page = `
    .TH X 1
    .SH OPTIONS
    .TP
    .B \-\-color
    Use color.
    Old terminals, such as the VT100, need \-\-no\-color.
    .TP
    .B \-\-pager
    Use a pager.
    See also \-\-no\-pager.
    .TP
    .B \-\-tags
    Fetch tags.
    It is like \-\-no\-tags of git\-fetch(1).
    `
  printed = `
    LINE  OPTION      ARGUMENT  DESCRIPTION
       4  --color               Use color.
       6  --no-color            Old terminals, such as the VT100, need --no-color.
       8  --pager               Use a pager.
      12  --tags                Fetch tags.

    The page has no usage summary to compare with.
    `
  expect_table(page, printed)
}

// The usage summary

test "a SYNTAX section right after NAME is the summary" with scenarios {
  page = `
    .TH X 1
    .SH NAME
    x \- a calculator
    .SH SYNTAX
    \fBx\fR [\fB\-l\fR] [\fB\-z\fR]
    .SH OPTIONS
    .TP
    .B \-l
    Load the library.
    `
  printed = `
    LINE  OPTION  ARGUMENT  DESCRIPTION
       8  -l                Load the library.

    1 disagreement with the usage summary:
      line 5: -z is in the summary, but isn't defined
    `
  expect_table(page, printed)
}

test "an added option is defined for the summary, but is never missing from it" with scenarios {
  page = `
    .TH X 1
    .SH SYNOPSIS
    \fBx\fR [\fB\-\-full\fR] [\fB\-\-no\-full\fR] [\fB\-\-strict\fR] [\fB\-\-no\-tags\fR]
    .SH OPTIONS
    .TP
    .B \-\-full
    Check everything.
    You can turn it off with \fB\-\-no\-full\fR.
    .TP
    .B \-\-strict
    Be strict.
    Use \fB\-\-no\-strict\fR to disable it.
    `
  printed = `
    LINE  OPTION       ARGUMENT  DESCRIPTION
       6  --full                 Check everything.
       8  --no-full              You can turn it off with --no-full.
      10  --strict               Be strict.
      12  --no-strict            Use --no-strict to disable it.

    1 disagreement with the usage summary:
      line 3: --no-tags is in the summary, but isn't defined
    `
  expect_table(page, printed)
}

test "the summary may show a hyphenated value, and more options after a default" with scenarios {
  page = `
    .TH X 1
    .SH SYNOPSIS
    x [\-\-level=1|0|\-1] [\-m a|b|c]
    [\-\-all=N; default=1 [\-z]]
    .SH OPTIONS
    .TP
    \fB\-\-level\fR=1|0|\-1
    Set the level.
    .TP
    \fB\-m\fR a|b
    Pick a mode.
    .TP
    \fB\-\-all\fR=\fIN\fR; default=1
    Show N of them.
    `
  printed = `
    LINE  OPTION          ARGUMENT           DESCRIPTION
       7  --level=1|0|-1  required, line 7   Set the level.
                                             choices: 1, 0, -1 (line 7)
      10  -m a|b          required, line 10  Pick a mode.
                                             choices: a, b (line 10)
      13  --all=N         required, line 13  Show N of them.

    2 disagreements with the usage summary:
      line 4: -z is in the summary, but isn't defined
      line 3: the summary gives -m the choice c, which its definition doesn't list
    `
  expect_table(page, printed)
}

// The source

test "the line below a comment or a lone backslash is read as usual" with scenarios {
  page = `
    .TH X 1
    \# our name
    .ds We top
    .SH OPTIONS
    .TP
    .B \-a
    Start \*(We at once.
    \# the next one
    .TP
    .B \-b
    Use batch mode.
    \
    .TP
    .B \-c
    Count.
    \# only examples below
    .SH EXAMPLES
    .TP
    .B \-z
    An example.
    `
  printed = `
    LINE  OPTION  ARGUMENT  DESCRIPTION
       6  -a                Start top at once.
      10  -b                Use batch mode.
      14  -c                Count.

    The page has no usage summary to compare with.
    `
  expect_table(page, printed)
}

test "an .RS is a slip even if the label after it has brackets and a default" with scenarios {
  page = `
    .TH X 1
    .SH OPTIONS
    .TP
    .B \-a
    Show all.
    .RS
    .TP
    [\fB\-b\fR]; default=off
    Use batch mode.
    .TP
    .B \-c
    Count.
    `
  printed = `
    LINE  OPTION  ARGUMENT  DESCRIPTION
       4  -a                Show all.
       8  -b                Use batch mode.
      11  -c                Count.

    The page has no usage summary to compare with.
    `
  expect_table(page, printed)
}

// The JSON

test "the JSON has every spelling, argument, choice and disagreement" with scenarios {
  page = ".SH SYNOPSIS\n-z\n[options]\n.SH OPTIONS\n.IP \"-m, --mode[=a|b], --m=\"\nPick."
  printed = `
    {"options": [{
      "spellings": [
        {"name": "-m", "line": 5, "argument": null},
        {"name": "--mode", "line": 5,
         "argument": {"name": "a|b", "line": 5, "optional": true, "joint": "equals"}},
        {"name": "--m", "line": 5,
         "argument": {"name": null, "line": 5, "optional": false, "joint": "equals"}}],
      "choices": [{"value": "a", "line": 5}, {"value": "b", "line": 5}],
      "description": "Pick."}],
     "disagreements": [
       {"kind": "undefined", "option": "-z",
        "message": "line 2: -z is in the summary, but isn't defined"}]}
    `
  expect_json(page, printed)
}

test "in the JSON, no summary isn't the same as no disagreements" with scenarios {
  (heading, disagreements) = each(("NAME", "null"), ("SYNOPSIS", "[]"))
  expect_json(".SH {heading}\nx", `{"options": [], "disagreements": #}`.replace("#", disagreements))
}

test "the argument of grep's -C is NUM" with scenarios {
  page = `
    .TH X 1
    .SH OPTIONS
    .TP
    .BI \-C " NUM" "\fR,\fP \-" NUM "\fR,\fP \-\^\-context=" NUM
    Text.
    `
  printed = `
    {"options": [{
      "spellings": [
        {"name": "-C", "line": 4,
         "argument": {"name": "NUM", "line": 4, "optional": false, "joint": "separate"}},
        {"name": "--context", "line": 4,
         "argument": {"name": "NUM", "line": 4, "optional": false, "joint": "equals"}}],
      "choices": [],
      "description": "Text."}],
     "disagreements": null}
    `
  expect_json(page, printed)
}

test "tar's -N needs a DATE" with scenarios {
  page = `
    .TH X 1
    .SH OPTIONS
    .TP
    \fB\-N\fR, \fB\-\-newer\fR=\fIDATE\fR, \fB\-\-after\-date\fR=\fIDATE\fR
    Text.
    `
  printed = `
    {"options": [{
      "spellings": [
        {"name": "-N", "line": 4,
         "argument": {"name": "DATE", "line": 4, "optional": false, "joint": "separate"}},
        {"name": "--newer", "line": 4,
         "argument": {"name": "DATE", "line": 4, "optional": false, "joint": "equals"}},
        {"name": "--after-date", "line": 4,
         "argument": {"name": "DATE", "line": 4, "optional": false, "joint": "equals"}}],
      "choices": [],
      "description": "Text."}],
     "disagreements": null}
    `
  expect_json(page, printed)
}
