#!/usr/bin/env python3
# Runs README.md's examples and its setup for Tab as they're shown, with the built program, $PROGRAM.
import os
import re
import shutil
import subprocess
import textwrap
from pathlib import Path

PROJECT = Path(__file__).resolve().parent.parent
BLOCKS = [textwrap.dedent(block) for block in re.findall(r"(?m)^(?:    .*\n|\n(?=    ))+", (PROJECT / "README.md").read_text())]

os.makedirs("tmp")
os.symlink(os.environ["PROGRAM"], "tmp/main")
os.symlink(os.environ["PROGRAM"], "tmp/manopts")
os.environ["PATH"] = f"{os.getcwd()}/tmp:{os.environ['PATH']}"
shutil.copytree(PROJECT / "examples", "examples")


def bash(script):
    return subprocess.run(["bash", "-ec", script], check=True, stdout=subprocess.PIPE, text=True).stdout


def write(path, text):
    Path(path).parent.mkdir(parents=True, exist_ok=True)
    Path(path).write_text(text)


def examples():
    shown = [block.lstrip().split("\n", 1) for block in BLOCKS if block.lstrip().startswith("$ ")]
    assert len(shown) == 2, shown
    for command, output in shown:
        assert bash(command[2:]) == output, command


# The system's folders are replaced by ones in this script's own.
def setup():
    script = "".join(block for block in BLOCKS if "/etc/manopts.bash" in block)
    script = script.replace("/usr/share/", "share/").replace("/etc/", "./")
    page = Path("examples/nilai.1").read_text()
    for name in ["id/man1/nilai.1", "man1/nilai.1", "man1/git.1.gz", "man1/gitk.1", "man8/a.b.8", "man8/su.8"]:
        write(f"share/man/{name}", page)
    for name in ["git", "a.b.bash", "_su"]:
        write(f"share/bash-completion/completions/{name}", "")
    served = bash(script + "complete -p").splitlines()
    assert sorted(line.split()[-1] for line in served) == ["gitk", "nilai"], served
    assert "/id/man1/nilai.1" in Path("manopts.bash").read_text()


examples()
setup()
