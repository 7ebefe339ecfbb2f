# manopts

Infers a program's options, their arguments and their allowed values from the source of its manual
page, in English or Indonesian. It prints an option table, and then the places where the page's usage
summary disagrees with it.

Build it with `stet build`, which writes tmp/main. Install that as `manopts`.

    $ manopts examples/nilai.1
    LINE  OPTION                   ARGUMENT           DESCRIPTION
       9  -k KELAS, --kelas=KELAS  required, line 9   Hanya siswa di kelas ini.
      12  -u URUTAN,               required, line 12  Urutkan daftar.
      14    --urut=URUTAN          required, line 14  choices: nama, nilai, absen (line 17)
      19  --warna[=KAPAN]          optional, line 19  Warnai nilai rendah.
                                                      choices: selalu (line 22), otomatis (line 24)
      28  -q, --diam                                  Jangan cetak judul.
      31  -v                                          Cetak versi.

    3 disagreements with the usage summary:
      line 6: -V is in the summary, but isn't defined (line 31 defines -v)
      line 6: the summary has -k, but line 9 defines -k KELAS
      line 31: -v is defined, but isn't in the summary

The page may be gzipped, or come from standard input. `--json` gives the same findings, with whole
first sentences, to whatever makes the typing suggestions.

    manopts "$(man -w ls)"
    manopts --json < examples/nilai.1

In the JSON, each of the `options` has `spellings`, `choices` and a `description`. A spelling's
`argument` is null, or has a `name`, a `line`, `optional` and a `joint`, which is `separate`
(`-o FILE`), `equals` (`--out=FILE`) or `attached` (`-oFILE`). `disagreements` is null if the page
has no summary.

It exits with 0 if it wrote the findings, even with disagreements, 1 if the input isn't a page that
it can read, 2 for a wrong command line or an unreadable file, and 3 if output was lost. It reads
only the one file, and writes none. NOTES.md has the rules that it infers by.

## How far to trust it
Inference is a guess from how pages are usually written. Choices are the least sure part: a list may
be incomplete, or be a list of something else. Check them against the line that's given.

Pages have to be in English or Indonesian. Example sections in other languages aren't recognized, so
an option that's only mentioned in one may be listed.

**Proved**
- Once a heading is recognized as one of examples or references, nothing under it is passed on to the
  search for definitions. Recognizing headings, and examples under a lead-in, is only tested.
- A name is never cut inside its leading hyphens, and is copied character for character, apart from
  forms such as `--[no-]color`. Where it ends, and decoding the page's escapes, are only tested.
- An argument in a label gets the line that was recorded for its name's first character. Counting
  the lines, and the lines of choices and of arguments that only a sentence states, are only tested.
- Sharing an argument within a label changes no name, and no argument that a spelling shows. A
  shared argument has the name and the line of one in its row. If all the label's long spellings
  need an argument to be supplied, nothing in a row with one of them is left without. Splitting a
  label into rows, telling a written-out value from a name, which long spelling's argument is taken,
  and keeping forms such as `-NUM` out of arguments are only tested.
- Of the names that were read from the summary, exactly those that the table lacks are found to be
  undefined, and exactly the options with no spelling among them are found not to be shown. Case and
  hyphens count. Reading the summary, splitting bundles such as `-qV`, comparing arguments and
  printing the findings are only tested.

**Tested:** all the rest. Made-up programs are written out as pages in five styles, with decoy
examples and references, and have to read back exactly. Damaged, huge and hostile pages have to be
handled without a crash, a hang or a control code in the output. Indexes and arithmetic are checked
at run time.
