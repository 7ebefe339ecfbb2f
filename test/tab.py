#!/usr/bin/env python3
# Sources the script of the built program, $PROGRAM, in a real Bash on a terminal, and presses Tab.
import os
import pty
import random
import re
import select
import subprocess

TOP = os.getcwd()
LEFT = "\x02"


def write_page(path, *labels):
    os.makedirs(os.path.dirname(path), exist_ok=True)
    with open(path, "w", encoding="utf-8") as file:
        file.write(".SH OPTIONS\n" + "".join(f".TP\n{label}\nText.\n" for label in labels))


def write_script(*pages):
    with open("setup.bash", "wb") as file:
        subprocess.run([os.environ["PROGRAM"], "--bash", "--", *pages], stdout=file, check=True)


class Shell:
    """A student's Bash, in another folder than the pages. Ctrl-T prints the line, and clears it."""

    def __init__(self, setup=":", locale="C.UTF-8"):
        with open("bashrc", "w") as file:
            file.write(f"""
                PS1='% '; unset HISTFILE
                bind 'set bell-style none'; bind 'set enable-bracketed-paste off'
                bind 'set convert-meta off'; bind 'set input-meta on'; bind 'set output-meta on'
                bind -x '"\\C-t": printf "<<%s>>" "$READLINE_LINE"; READLINE_LINE='
                nilai() {{ printf '[%s]' "$@"; }}
                load() {{ . ../setup.bash; }}
                {setup}
                load
            """)
        self.pid, self.terminal = pty.fork()
        if self.pid == 0:
            os.chdir("home")
            path = f"{TOP}/bin:{os.environ['PATH']}"
            env = {"PATH": path, "TERM": "dumb", "LC_ALL": locale, "INPUTRC": "/dev/null", "COLUMNS": "999"}
            os.execvpe("bash", ["bash", "--noprofile", "--rcfile", "../bashrc", "-i"], env)

    def __enter__(self):
        assert self.read_until(rb"% $") == "% ", "sourcing the script prints nothing"
        return self

    def __exit__(self, *_):
        os.close(self.terminal)
        os.kill(self.pid, 9)
        os.waitpid(self.pid, 0)

    def read_until(self, pattern):
        shown = b""
        while not re.search(pattern, shown, re.S):
            assert select.select([self.terminal], [], [], 20)[0], shown
            shown += os.read(self.terminal, 65536)
        return shown.decode(errors="replace")

    def screen(self, keys):
        os.write(self.terminal, os.fsencode(keys) + b"\x14")
        return self.read_until(rb"<<.*>>.*% $")

    def enter(self, keys):
        os.write(self.terminal, os.fsencode(keys) + b"\n")
        return self.read_until(rb"\n.*% $")

    def expect_line(self, keys, line):
        screen = self.screen(keys)
        assert f"<<{line}>>" in screen and ": " not in screen, (keys, line, screen)

    def expect_list(self, keys, *items):
        screen = self.screen(keys + "\t\t")
        assert screen.split("\n")[1].split() == list(items), (keys, screen)

    def expect_arguments(self, keys, *arguments):
        screen = self.enter(keys)
        assert "\n" + "".join(f"[{each}]" for each in arguments) in screen, (keys, screen)


os.makedirs("bin")
os.symlink(os.environ["PROGRAM"], "bin/manopts")
os.makedirs("home/absen")
for name in ["berkas satu.txt", "-a"]:
    open(f"home/{name}", "w").close()

write_page(
    "id/nilai.1",
    "-k, --kelas=KELAS", "-u, --urut={nama|nilai|absen}", "--warna[=selalu|otomatis]",
    "-verbose:gc", "-verbose:class", "--café={crème|thé}",
    "\\fB-Xshare:\\fImode\\fR\nIt is one of auto, on or off.", "\\fB-Xlog\\fR[:\\fIwhat\\fR]", "-:, --next",
)
write_page("en/nilai.1", "--english")
write_script("id/nilai.1", "en/nilai.1")

for setup in [":", "set -u -o noclobber; shopt -s failglob extglob; IFS=a", "COMP_WORDBREAKS=' '"]:
    with Shell(setup) as shell:
        shell.expect_line("nilai --urut=na\t", "nilai --urut=nama ")
        shell.expect_line("nilai --ur\t", "nilai --urut=")
        shell.expect_line("nilai --ur\tni\t", "nilai --urut=nilai ")
        shell.expect_line("nilai --wa\t", "nilai --warna")
        shell.expect_line("nilai -u a\t", "nilai -u absen ")
        shell.expect_line("nilai -ver\tg\t", "nilai -verbose:gc ")
        shell.expect_line("nilai -Xs\t", "nilai -Xshare:")
        shell.expect_line("nilai -Xshare\ta\t", "nilai -Xshare:auto ")
        shell.expect_line("nilai -Xl\t", "nilai -Xlog")
        shell.expect_line("nilai --caf\tcr\t", "nilai --café=crème ")
        shell.expect_line("nilai é --urut=na -k" + LEFT * 3 + "\t", "nilai é --urut=nama -k")
        shell.expect_line("true; A=1 ./nilai --ke\t", "true; A=1 ./nilai --kelas=")
        shell.expect_line("nilai --e\t", "nilai --e")
        shell.expect_line("nilai ber\t", "nilai berkas\\ satu.txt ")

with Shell() as shell:
    shell.expect_line("nilai -k '7 -- A' --urut \"na\t", "nilai -k '7 -- A' --urut \"nama\" ")
    shell.expect_line("nilai '--urut=na\t", "nilai '--urut=nama' ")
    shell.expect_line("nilai --urut='na\t", "nilai --urut='nama' ")
    shell.expect_line("nilai -verbose\\:g\t", "nilai -verbose:gc ")
    shell.expect_line("nilai --kelas=ber\t", "nilai --kelas=berkas\\ satu.txt ")
    shell.expect_line("nilai --urut=ber\t", "nilai --urut=berkas\\ satu.txt ")
    shell.expect_line("nilai -Xlog:ber\t", "nilai -Xlog:berkas\\ satu.txt ")
    shell.expect_arguments("nilai -:\tx", "-:", "x")
    shell.expect_list("nilai -Xshare:", "auto", "off", "on")
    shell.expect_list("nilai --urut=", "absen", "nama", "nilai")
    shell.expect_list("nilai --kelas=", "-a", "absen/", "berkas", "satu.txt")

    # With no page, or no program, there are only file names.
    os.rename("id", "gone")
    shell.expect_line("nilai --ur\t ber\t", "nilai --ur berkas\\ satu.txt ")
    os.rename("gone", "id")
    shell.enter("PATH=/none; command_not_found_handle() { echo --urx; return 127; }")
    shell.expect_line("nilai --ur\t ber\t", "nilai --ur berkas\\ satu.txt ")


# Ways to type the start of a word. The last two press Tab inside the quotes, and go on to the end.
def typings(start):
    escaped = "".join(char if char.isalnum() else "\\" + char for char in start)
    single = start.replace("'", "'\\''")
    double = re.sub(r'([$`"\\])', r"\\\1", start).replace("!", '"\\!"')
    yield from [escaped, f"'{single}", f'"{double}', f"'{single}'", f'"{double}"']
    yield from [f"'{single}'{LEFT}\t\x05", f'"{double}"{LEFT}\t\x05']


def expect_completed(shell, start, whole):
    for keys in typings(start):
        shell.expect_arguments(f"nilai {keys}" + ("" if "\t" in keys else "\t"), whole)


# Whatever has been typed of it, and in whichever quotes, a suggestion reaches the command as it is.
ASIDE = "x (`>ran` $(>ran) $_ !! * ~ {a,b} a=b:c@d; \"é\" 'it' \\ #)"
for locale in ["C.UTF-8", "C"]:
    with Shell(locale=locale) as shell:
        for symbol in "?#@!$%~^&:.+":
            write_page("id/nilai.1", f"-{symbol}")
            shell.expect_arguments("nilai -\t", f"-{symbol}")
            if symbol != "&":
                shell.expect_arguments(f"nilai -{symbol}\t", f"-{symbol}")
            expect_completed(shell, "-", f"-{symbol}")
            expect_completed(shell, f"-{symbol}", f"-{symbol}")

        # Values that are written out may have quotes around them, or an aside after them.
        for value in ["'x'", '"x"', "`x`", ASIDE]:
            write_page("id/nilai.1", "-b, --a=\\fI" + value.replace("\\", "\\e"), "--a=FILE")
            whole = f"--a={value}"
            for size in range(4, len(whole) + 1):
                expect_completed(shell, whole[:size], whole)

        # The folder has a file named -a, which a bare -? would stand for.
        write_page("id/nilai.1", "-?", "-a")
        shell.expect_arguments("nilai -?\t", "-?")
        write_page("id/nilai.1", "-?", "-$", "-!")
        shell.expect_line("nilai -\t", "nilai -")
        shell.expect_list("nilai -", "-!", "-$", "-?")
        write_page("id/nilai.1", "-$", "-!")
        shell.expect_line("nilai '-\t", "nilai '-")
        write_page("id/nilai.1", r"-b, --a=\fIx (|\ea)", r"-c, --a=\fIx (|\eb)")
        shell.expect_line("nilai --a=\t", r"nilai --a=x\ \(\|\\")

# The script has to find the same end of the word as Bash does, however the quoting is mixed.
write_page("id/nilai.1", "-x:y={zz|w}")
draw = random.Random(1)
for setup in [":", "COMP_WORDBREAKS=${COMP_WORDBREAKS//[:=]}"]:
    with Shell(setup) as shell:
        for _ in range(300):
            before, argument = draw.choice([("a", "a"), ("'a b'", "a b"), (r"a\'", "a'"), (r'"\"=\a"', '"=\\a')])
            styles = ["#", "#", "\\#", "'#'", '"#"', "#''", '""#']
            word = "".join(draw.choice(styles).replace("#", char) for char in "-x:y=")
            word += draw.choice(["z", "'z", '"z', "z'", 'z"', "'z'", "z\\"])
            shell.expect_arguments(f"nilai {before} {word}\t", argument, "-x:y=zz")

# Nor is any part of a path run, whether it's the folder or the command.
NAMES = ["$(>ran)", "`>ran`", "a'; >ran; '", 'a"b', "a\n>ran", "\\", "*", "~", "!!", "-p", "a]=1", "[", "@"]
for name in NAMES + ["\x01\x7f\x1b[2J", "é", os.fsdecode(b"\xe9")]:
    write_page(f"{name}/nilai.1", "--found")
    write_page(f"{name}/{name}.1", "--found")
    write_script(f"{name}/nilai.1", f"{name}/{name}.1")
    with open("setup.bash", "rb") as file:
        assert re.fullmatch(rb"[ -~\n]*", file.read()), name
    with Shell() as shell:
        shell.expect_line("nilai --f\t", "nilai --found ")
    subprocess.run(["bash", "-ec", '. ./setup.bash; complete -p -- "$1" > /dev/null', "-", name], check=True)

assert not os.path.exists("ran") and not os.path.exists("home/ran")
