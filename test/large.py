#!/usr/bin/env python3
# Runs large and hostile pages through the built program, $PROGRAM. Work that grows with the square
# of a page's size would take minutes on these.
import gzip
import os
import subprocess

N = 100_000
OPTIONS = ".SH OPTIONS\n"
DEFINITION = OPTIONS + ".TP\n-a=X\n"


def numbered(pattern):
    return "".join(pattern.replace("#", str(number)) for number in range(N))


def run(page, exit_code=0):
    source = page if isinstance(page, bytes) else page.encode()
    result = subprocess.run([os.environ["PROGRAM"]], input=source, capture_output=True, timeout=60)
    assert result.returncode == exit_code, (page[:60], result.returncode, result.stderr)
    return result.stdout.decode()


table = run(".SH SYNOPSIS\n" + numbered("[--o# X]\n") + OPTIONS + numbered(".TP\n--o#=X\nX is a or b.\n"))
assert table.count("choices: a, b") == N
assert table.endswith("No disagreements with the usage summary.\n")

for page in [
    OPTIONS + ".TP\n" + numbered("--o#, "),
    OPTIONS + ".TP\n" + numbered("--o#, ") + "--last=" + "X" * 100,
    OPTIONS + ".TP\n" + "-a, " * N + numbered("--o#=X, ") + "-b, " * N,
    OPTIONS + ".TP\n-a " + "b " * N,
    OPTIONS + ".TP\n-a" + ", -\\fIN\\fR" * N,
    OPTIONS + ".TP\n-a" + " -\\fIN\\fR" * N,
    OPTIONS + ".TP\n-\\fI" + "n, " * N + "\\fR-a",
    OPTIONS + ".TP\n" + "-" * N * 10,
    OPTIONS + numbered(".TQ\n--o#\n"),
    OPTIONS + numbered(".RS\n.TP\n--o#\n"),
    OPTIONS + numbered(".RS\nword#\n"),
    OPTIONS + numbered(".SS --o#\n"),
    OPTIONS + numbered(".IP \\(bu\n\\fB--o#\\fR: x\n"),
    OPTIONS + "For example:\n.PP\n" * N,
    OPTIONS + ".B a\\\n" * N,
    OPTIONS + "a\\c\n" * N,
    OPTIONS + "•" * N * 10,
    DEFINITION + "one of " + numbered("v#, "),
    DEFINITION + "is a (" * N,
    DEFINITION + "is " + "'" * N * 10,
    DEFINITION + "Takes an argument to. " * N,
    DEFINITION + ".RS\n" + numbered(".IP v#\n"),
    ".SH SYNOPSIS\n" + "[-a [" * N,
    ".SH SYNOPSIS\n" + numbered("[-a v#|w]\n") + DEFINITION + "one of w, " + numbered("v#, ") + "z.",
    ".SH SYNOPSIS\n[-" + "a" * N + "]\n" + OPTIONS + ".IP -a\nx\n" * N,
]:
    run(page)

# Each string is twice the one before.
doubling = "".join(f".ds s{level + 1} \\*[s{level}]\\*[s{level}]\n" for level in range(60))
run(".ds s0 x\n" + doubling + ".SH \\*[s60]\n", exit_code=1)

# The largest page, and one that's a byte larger.
largest = (DEFINITION + "Some words. " * 1_500_000).encode()[:16 << 20]
for pack in [bytes, gzip.compress]:
    assert "Some words." in run(pack(largest))
    run(pack(largest + b"x"), exit_code=1)
