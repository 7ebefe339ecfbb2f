# Reviews

## 2027-01-09: independent review
**Tried.** I read the code, the claims and the guards. I ran 18,497 real pages, and compared the tables
of some 1,800 of them with what groff prints. I also tried about 400,000 damaged pages, `stet test
--for 4m`, handwritten pages for each rule and each gap that the author named, a folder, a pipe, a full
disk and two gzipped pages in one file.

**Bugs,** worst first. All are fixed, and the commits have the causes.

| Input | Right answer | What the program did |
|-|-|-|
| git merge's `--edit, -e, --no-edit`, or `-n, --dry-run, --no-dry-run` | `-e` is `--edit` | Listed the short spelling with its opposite |
| `-[no-]FEATURE` in a summary or a label, with FEATURE in italics | No option | Crashed, or listed `--` and `--no-` |
| taskset's examples after "For example," | Not in the table | Listed them |
| A lead-in written with `.MR` or a page's own `.Sh`, or whose `.RS` a heading closes | Its list isn't in the table | Listed it |
| systemd.directives, an index of other pages | No options | Listed 636 cross-references |
| Options after `.RE 1`, after an example such as `-a foo`, or under `.SS --example` | In the table | Lost them with no warning |
| `<-z>` in a summary, with no definition | A disagreement | Said nothing |
| ip's `-V[ersion]`, or `[-a or --all]`, in a summary | No disagreement | Reported an argument |
| `-o, --output=image`, and elsewhere `-o, --output=archive` | `-o` takes an argument | Showed none, and offered "image" as a choice |
| env's `--default-signal[=SIG] usage`, or `-H "Name: value"` | An optional `SIG`, and all of `"Name: value"` | A required `[=SIG] usage`, and `"Name` |
| "Takes a snapshot of each argument." | No argument | Required one |
| A name that's built with `.as`, or from a string that's later changed | What groff prints | Misspelled it, or refused the page |

**For the owner to decide.** I tried each open question at the top of NOTES.md, and each is a real
gap. The first three are the author's, and the other six are new. The one most likely to mislead a
student is that gpg's `-r` and `-u` are shown as taking nothing. These smaller ones are left too:
- Choices can be incomplete or wrong, as README.md warns. valgrind's `no|yes [yes]` gives only "no",
  and find's `-printf` gets the letters of its time formats.
- In a label, `-h[elp]` reads as `-h` with an argument, and so does `-q be quiet`.
- A summary's `[-ofz]` hides an undefined `-z` if `-o` needs an argument, since it looks like `-Idir`.
- A gap that's made with `\h` isn't a space, so `-o\h'1n'FILE` reads as `-oFILE`.

**Since then,** the owner has settled all nine questions, and valgrind's choices are mended. NOTES.md
has the rules that came of that, and README.md has the limits that stay.
