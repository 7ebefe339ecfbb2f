#!/usr/bin/env python3
# Runs large and hostile pages through the built program, $PROGRAM. Work that grows with the square
# of a page's size would take minutes on these, or more memory than `run` allows.
import gzip
import os
import subprocess
import threading

N = 100_000
OPTIONS = ".SH OPTIONS\n"
SYNOPSIS = ".SH SYNOPSIS\n"
DEFINITION = OPTIONS + ".TP\n-a=X\n"


def numbered(pattern, count=N):
    return "".join(pattern.replace("#", str(number)) for number in range(count))


# Returns what the program printed, on both streams. Its peak memory, as the system reports it, is at
# least this script's own, so the pages with the lowest limits come first.
def run(page, exit_code=0, max_mib=400, flags=()):
    with open("page.1", "wb") as file:
        file.write(page if isinstance(page, bytes) else page.encode())
    command = [os.environ["PROGRAM"], *flags, "page.1"]
    with subprocess.Popen(command, stdout=subprocess.PIPE, stderr=subprocess.STDOUT) as process:
        timer = threading.Timer(60, process.kill)
        timer.start()
        output = process.stdout.read()
        timer.cancel()
        _, status, usage = os.wait4(process.pid, 0)
    assert os.waitstatus_to_exitcode(status) == exit_code, (page[:60], status, output[-200:])
    assert usage.ru_maxrss >> 10 <= max_mib, (page[:60], f"{usage.ru_maxrss >> 10} MiB")
    return output.decode()


# Each of these repeats one long thing n times in its findings.
def repeating_pages(n):
    long = "x" * 4 * n
    cases = ["".join("aA"[number >> bit & 1] for bit in range(17)) for number in range(n)]
    return [
        OPTIONS + ".TP\n" + "-a, " * n + "--b=" + long,
        OPTIONS + ".TP\n" + "--a, " * n + "--b=" + long,
        OPTIONS + ".TP\n" + "-a, " * n + "--b={" + "x|" * 2 * n + "y}",
        OPTIONS + "WHEN is one of " + numbered("v#, ", n // 4) + "z.\n" + ".IP -a=WHEN\nx\n" * n,
        SYNOPSIS + numbered("[-a[=v#]] ", n) + "\n" + OPTIONS + ".TP\n-a=" + long,
        SYNOPSIS + "-" + " -".join(cases) + "\n" + OPTIONS + ".TP\n" + "-" * 4 * n + cases[0],
        SYNOPSIS + f"[--{long} {{{'x|' * n}y}}]\n" + OPTIONS + f".TP\n--{long} {{p|q}}",
    ]


for page in repeating_pages(8000):
    assert "its findings would be far larger" in run(page, exit_code=1, max_mib=150)
for page in repeating_pages(1600):
    run(page, max_mib=150)


table = run(".SH SYNOPSIS\n" + numbered("[--o# X]\n") + OPTIONS + numbered(".TP\n--o#=X\nX is a or b.\n"))
assert table.count("choices: a, b") == N
assert table.endswith("No disagreements with the usage summary.\n")

for page in [
    OPTIONS + ".TP\n" + numbered("--o#, "),
    OPTIONS + ".TP\n" + numbered("--o#, ") + "--last=" + "X" * 100,
    OPTIONS + ".TP\n" + "-a, " * N + numbered("--o#=X, ") + "-b, " * N,
    OPTIONS + ".TP\n-a " + "b " * N,
    OPTIONS + ".TP\n-a" + ", -\\fIN\\fR" * N,
    OPTIONS + ".TP\n-a" + " -\\fIN\\fR" * N,
    OPTIONS + ".TP\n-\\fI" + "n, " * N + "\\fR-a",
    OPTIONS + ".TP\n-a" + " [--b]" * N + " x|+x" * N,
    OPTIONS + ".TP\n" + "-" * N * 10,
    OPTIONS + numbered(".TQ\n--o#\n"),
    OPTIONS + numbered(".RS\n.TP\n--o#\n"),
    OPTIONS + numbered(".RS\nword#\n"),
    OPTIONS + numbered(".SS --o#\n"),
    OPTIONS + numbered(".IP \\(bu\n\\fB--o#\\fR: x\n"),
    OPTIONS + "For example:\n.PP\n" * N,
    OPTIONS + "For example:\n" + ".PP\n• For example:\n" * N,
    OPTIONS + "For example:\n" + ".PP\n• See also:\n.PP\n• \\fB-a\\fR: x\n" * N + ".IP -b\nx\n" * N,
    OPTIONS + "For example:\n" + ".TQ\n-a\n" * N + "x",
    OPTIONS + ".RS\nFor example:\n" * N,
    OPTIONS + ".TP\n--b, --[no-]a" + ", -n" * N,
    OPTIONS + ".TP\n--a\n" + ".TQ\n-a\n" * N + ".TQ\n--no-a",
    OPTIONS + ".TP\n-a" + " 'b: " * N,
    OPTIONS + ".TP\n-a " + "x|" * N + "y" + " [z]" * N + " x|y [y]" * N,
    OPTIONS + ".TP\n\\fB[" + "-a [--b] " * N + "]",
    OPTIONS + ".TP\n-a\n.TQ\n--b=X\nx\n" * N,
    ".SH NAME\n.SH SYNTAX\n[-a]\n" * N,
    OPTIONS + ".as s x\n" * N + "\\*s",
    OPTIONS + ".B a\\\n" * N,
    OPTIONS + "a\\c\n" * N,
    OPTIONS + "•" * N * 10,
    DEFINITION + "one of " + numbered("v#, "),
    DEFINITION + "is a (" * N,
    DEFINITION + "is " + "'" * N * 10,
    DEFINITION + "Takes an argument to. " * N,
    DEFINITION + ".RS\n" + numbered(".IP v#\n"),
    ".SH SYNOPSIS\n" + "[-a [" * N,
    ".SH SYNOPSIS\n" + numbered("[-a v#|w]\n") + DEFINITION + "one of w, " + numbered("v#, ") + "z.",
    ".SH SYNOPSIS\n[-" + "a" * N + "]\n" + OPTIONS + ".IP -a\nx\n" * N,
]:
    run(page)

NEGATED = OPTIONS + ".TP\n--a\n"
assert run(OPTIONS + numbered(".TP\n--o#\nx. Use --no-o#.\n")).count("Use --no-o") == N
many_names = OPTIONS + ".TP\n" + numbered("--o#, ") + "\n"
assert run(many_names + "x. " + numbered("Use --no-o#. ")).count("Use --no-o") == N
assert "far larger" in run(many_names + numbered("--no-o# "), exit_code=1)
for text in [
    "--no-a," * N,
    "--no-_" * N,
    "See " + "(--no-a " * N,
    "--no-a of " * N + "x" * N,
    "--no-a\n" + "\nExample:\n" * N,
]:
    run(NEGATED + text)

# Comments, lead-ins that start with an option, values that start with a hyphen, and defaults.
assert f"{N + 3}  -a" in run(OPTIONS + "\\# note\n" * N + ".TP\n-a\nx")
assert run(OPTIONS + numbered(".PP\n-a is on. For example:\n.IP --o#\nx\n")).count("was left out") == N
assert "--no-a  " not in run(OPTIONS + ".TP\n--a Do it, for example:\n.RS\n" + ".IP --no-a\nx\n" * N)
assert "default" not in run(OPTIONS + numbered(".TP\n--o#=X; default=1\nx\n"))
values = numbered(",-v#")
assert "No disagreements" in run(SYNOPSIS + f"[--a=x,y{values}]\n" + OPTIONS + f".TP\n--a=x,y{values}")
for page in [
    OPTIONS + ".B a\\\n" + "\\# note\n" * N + "b",
    OPTIONS + "\\h" + "\\\n" * N,
    OPTIONS + ".RS\n.IP \"-a, for example:\"\n" * N,
    OPTIONS + ".TP\n" + "-a x,y,-b, " * N,
    OPTIONS + ".TP\n-a x" + ",-\\fIN\\fR" * N,
    OPTIONS + ".TP\n-a x,y" + ",(b)" * N + ",-c",
    OPTIONS + ".TP\n" + "\\fB-a \\fI-b " * N,
    OPTIONS + ".TP\n-a [" + "; default=" * N,
    OPTIONS + "-a; default=1\n.br\n" * N,
    OPTIONS + ".RS\n.IP \"-a; default=1\"\n" * N,
    OPTIONS + ".RS\n" * N + ".IP --" + "n" * N * 20,
]:
    run(page)

warnings = run(OPTIONS + numbered(".PP\nFor example:\n.IP --o#\nx\n"))
assert warnings.count("was left out") == N

# Every one of these lead-ins has the same long name in its list.
warnings = run(OPTIONS + ".RS\nFor example:\n" * N + ".IP --" + "n" * N * 20 + "\nx")
assert warnings.count("was left out") == 1

# In each of these, one thing could be worked out again for each of many others.
for page in [
    OPTIONS + ".TP\n" + "-a, " * N + "--" + "n" * N * 20,
    OPTIONS + ".de " + "m" * N * 20 + "\n" * N * 10,
    OPTIONS + "WHEN is one of " + "a, b, " * N + "z.\n" + ".IP -a=WHEN\nx\n" * N,
    SYNOPSIS + numbered("[-a x|#]\n") + OPTIONS + ".IP -a={y|z}\nx\n.IP -b={x|z}\nx\n" * N,
]:
    run(page, max_mib=600)

# Each string is twice the one before.
doubling = "".join(f".ds s{level + 1} \\*[s{level}]\\*[s{level}]\n" for level in range(60))
run(".ds s0 x\n" + doubling + ".SH \\*[s60]\n", exit_code=1)
run(".ds s x\n" + ".as s \\*s\n" * 60, exit_code=1)

# The largest page, and one that's a byte larger.
largest = (DEFINITION + "Some words. " * 1_500_000).encode()[:16 << 20]
for pack in [bytes, gzip.compress]:
    assert "Some words." in run(pack(largest), max_mib=1200)
    run(pack(largest + b"x"), exit_code=1)


# Returns a page of just under 16 MiB.
def filled(start, unit, end=""):
    return start + unit * (((16 << 20) - len(start) - len(end)) // len(unit)) + end


run(filled(OPTIONS + ".if n " * 95, "a"), max_mib=1200)
run(filled(DEFINITION + SYNOPSIS + "-", "a"), max_mib=1200)
assert "4  --no-a" in run(filled(NEGATED, "e.g. --no-a; ", "use --no-a."), max_mib=1200)

# These take the most memory of any pages that we've found.
run(filled(OPTIONS, "\n"), max_mib=2500)
run(filled(DEFINITION + ".nf\n", "a\n"), max_mib=2500)
run(filled(DEFINITION + SYNOPSIS, "-a "), max_mib=2500)
entries = [".IP x", ".IP -a\nx", "x", "-a\n.IP\nx", "\\(bu x", "\\(bu \\fB-a\\fR: x", ".nf\nx\n.fi", ".SS x", ".SH x", ".IP\nx"]
every_style = "".join(f".PP\nFor example:\n.PP\n{entry}\n" for entry in entries)
run(filled(OPTIONS + every_style + ".nf\n", "a\n"), max_mib=2500)
run(filled(OPTIONS + ".TP\n", "-a,", "--b=X"), exit_code=1, max_mib=2500, flags=["--json"])
run(filled(OPTIONS + ".TP\n-a {", "a|", "b}"), exit_code=1, max_mib=2500)
run(filled(SYNOPSIS + "-a\n" + OPTIONS + ".TP\n-a x,y", ",-b", "; default=1"), max_mib=2500)


# Returns the suggestions. A line may be 128 KiB, which is all that the system passes as one argument.
def suggest(line, page, exit_code=0):
    return run(page, exit_code, max_mib=1200, flags=["--suggest", line]).splitlines()


many = OPTIONS + numbered(".TP\n--o#=X\nX is a or b.\n") + ".TP\n-q\nx\n.TP\n-u {a|b}\nx\n"
assert len(suggest("x " + "-q " * 40_000 + "-", many)) == N + 2
assert suggest("x -" + "q" * 120_000 + "u ", many) == ["a", "b"]
values = "{" + numbered("v#|") + "w}"
repeated = OPTIONS + ".TP\n" + "-a, " * N + "--b=X\nX is one of " + numbered("v#, ") + "w."
assert len(suggest("x " + "-a v " * 20_000 + "-a ", repeated)) == N + 1
assert len(suggest("x --b=", OPTIONS + ".TP\n" + "--b=X, " * N + "--b=" + values)) == N + 1
assert suggest("x --b=", OPTIONS + ".TP\n--b={x|y}\nx\n" * N) == ["--b=x", "--b=y"]
assert suggest("x -a=", largest) == []

# Each choice is joined to a huge spelling, or to each of many.
huge = "--" + "n" * N
assert "far larger" in suggest(f"x {huge}=", OPTIONS + f".TP\n{huge}={values}", exit_code=1)[0]
nested = "".join(f".TP\n-{'a' * size}\\fIWHEN\\fR\nx\n" for size in range(2, 300))
nested = OPTIONS + "WHEN is one of " + numbered("a" * 300 + "#, ", 100) + "b.\n" + nested
assert len(suggest("x -" + "a" * 300, nested)) == 298 * 100

# Thousands of pages need no more open files than one does.
names = [f"command{number}.1" for number in range(20_000)]
for name in names:
    with open(name, "w") as file:
        file.write(DEFINITION + "X is a or b.\n")
subprocess.run(
    ["bash", "-ec", 'ulimit -n 64; "$PROGRAM" --bash "$@" > all.bash; . ./all.bash; complete -p command19999', "-", *names],
    check=True, timeout=60, stdout=subprocess.DEVNULL,
)
