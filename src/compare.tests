import ./manual
import ./report

// The summary is on line 2, and the labels are on lines 4, 6 and so on.
fn compared(usage: Str, labels: [Text]) -> Text {
  page = ".SH SYNOPSIS\n{usage}\n.SH OPTIONS\n" + labels.map(each => ".IP \"{each}\"\nx\n").join("")
  found = manual.read(page).disagreements else panic("there's a summary")
  found.map(each => report.explain(each)).join("\n")
}

test "a summary that matches has no disagreements" {
  expect compared("x [-ab] [--out=F] [-c] -d FILE", ["-a", "-b", "-o, --out=FILE", "-c[N]", "-d"])
    == ""
}

test "an option that isn't defined is reported once, whatever else the summary has" {
  expect compared("x [OPTIONS] [-z] [-z] -z", ["-a"])
    == "line 2: -z is in the summary, but isn't defined"
}

test "a name in the summary has to match in its case and its hyphens" {
  expect compared("x [options] [-V] [-all]", ["-v", "--all", "-a", "-l"]) == """
    line 2: -V is in the summary, but isn't defined (line 4 defines -v)
    line 2: -all is in the summary, but isn't defined (line 6 defines --all)
    """
}

test "an option that isn't shown is reported, unless a word stands for it" {
  expect compared("x [-a]", ["-a, --all", "-b"])
    == "line 6: -b is defined, but isn't in the summary"
  expect compared("x [-a] [opsi]", ["-a, --all", "-b"]) == ""
}

test "a bundle is split, unless it's an option or has an argument attached" {
  expect compared("x [-abz]", ["-a", "-b"]) == "line 2: -z is in the summary, but isn't defined"
  expect compared("x [-ab] [-Idir] [-vf file]", ["-ab", "-I DIR", "-v", "-f FILE"]) == ""
  expect compared("x [-aaba X]", ["-a X", "-b"])
    == "line 2: the summary has -a, but line 4 defines -a X"
  expect compared("x [-a] [-quiet]", ["-a"])
    == "line 2: -quiet is in the summary, but isn't defined"
}

test "an argument that the summary shows differently is reported" {
  expect compared("x [-s shell] [-o] [-c [N]]", ["-s", "-o FILE", "-c N"]) == """
    line 2: the summary has -s shell, but line 4 defines -s
    line 2: the summary has -o, but line 6 defines -o FILE
    line 2: the summary has -c [N], but line 8 defines -c N
    """
}

test "an option that's defined both with and without an argument may be shown either way" {
  expect compared("x [--reply[=KIND]]", ["--reply", "--reply=KIND"]) == ""
}

test "a choice that only the summary has is reported" {
  expect compared("x [-m a|b|c]", ["-m a|b"])
    == "line 2: the summary gives -m the choice c, which its definition doesn't list"
}

test "a bracketed no before a placeholder isn't an option" {
  expect compared(`x [-a] [-[no-]\fIfeature\fR]`, ["-a"]) == ""
  expect compared("x [-a]", ["-a", `--[no-]\fIfeature\fR`]) == ""
}

test "an option in angle brackets is shown, and an abbreviation or an or isn't an argument" {
  expect compared("x <-z|-a>", ["-a"]) == "line 2: -z is in the summary, but isn't defined"
  expect compared("x [-a or --all]", ["-a, --all"]) == ""
  expect compared("x [-V[ersion]]", ["-V, -Version"]) == ""
}

test "however a summary groups and separates its options, just the undefined one is reported" {
  (open, close) =
    each(("", ""), ("[", "]"), ("\{", "}"), ("(", ")"), ("<", ">"), ("'", "'"), ("“", "”"))
  separator = each(" ", "|", " | ", ", ", "/", "; ", " or ", " atau ", " and ")
  known = each("-a", "--all", "-o FILE", "-V[ersion]", "--al[l]")
  shown = each([known, "-z"], ["-z", known])
  labels: List<Text> = ["-a, --al, --all", "-o FILE", "-V, -Version"]
  expect compared("x [OPTIONS] {open}{shown.join(separator)}{close}", labels)
    == "line 2: -z is in the summary, but isn't defined"
}

test "a negative number in angle brackets isn't an option" {
  expect compared("x [-n <-20..19>]", ["-n N"]) == ""
}

test "an added option is compared like any other, and doesn't stand for its opposite" {
  page = ".SH SYNOPSIS\nx [--no-a=X]\n.SH OPTIONS\n.IP --a\nUse --no-a."
  found = manual.read(page).disagreements else panic("there's a summary")
  expect found.map(each => report.explain(each)) == [
    "line 2: the summary has --no-a=X, but line 5 defines --no-a",
    "line 4: --a is defined, but isn't in the summary",
  ]
}

test "in the summary, a word such as file needs no mark to be a placeholder" {
  expect compared("x [-m auto|file]", [`-m \fBauto\fR|\fIfile\fR`]) == ""
}

test "a value that starts with a hyphen isn't an option in the summary" {
  label = each("--level=1|0|-1", "-m a1,+a2,-a3,-a4,...", `\fB-P\fR \fI-option\fR`, `\fB-P\fI -x`)
  expect compared(each("x [#] [-b]", "x # -b").replace("#", label), [label, "-b"]) == ""
}

test "a hyphenated word in the summary is an option unless it's with its own option's values" {
  usage = each("[--level=1|0|-2]", "[--level=1] [-2]", "[--level=1|-b|-2]")
  label = if usage == "[--level=1|0|-2]" { "--level=1|0|-1" } else { "--level=1|0|-2" }
  expect compared("x [OPTIONS] {usage}", [label, "-b"])
    == "line 2: -2 is in the summary, but isn't defined"
}
