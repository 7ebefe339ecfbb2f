#!/usr/bin/env python3
# Runs pages at the limit of 16 MiB that are nearly all lines of text, or a summary.
from runner import DEFINITION, LABEL, OPTIONS, SYNOPSIS, filled, run

run("nested conditions on one line", filled(OPTIONS + ".if n " * 95, "a"), max_mib=1200)
run("one bundle in the summary", filled(DEFINITION + SYNOPSIS + "-", "a"), max_mib=1200)
run("examples in one sentence", filled(LABEL + "--a\n", "e.g. --no-a; ", "use --no-a."),
    max_mib=1200, shows={"4  --no-a": 1})

LIST_STYLES = [
    ".IP x", ".IP -a\nx", "x", "-a\n.IP\nx", "\\(bu x", "\\(bu \\fB-a\\fR: x", ".nf\nx\n.fi", ".SS x",
    ".SH x", ".IP\nx",
]
LEAD_INS = "".join(f".PP\nFor example:\n.PP\n{entry}\n" for entry in LIST_STYLES)

run("blank lines", filled(OPTIONS, "\n"), max_mib=2500)
run("unfilled lines", filled(DEFINITION + ".nf\n", "a\n"), max_mib=2500)
run("unfilled lines after lists of every style", filled(OPTIONS + LEAD_INS + ".nf\n", "a\n"), max_mib=2500)
run("options in the summary", filled(DEFINITION + SYNOPSIS, "-a "), max_mib=2500)
