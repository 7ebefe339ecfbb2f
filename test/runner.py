# What the scripts for large pages share. They run the built program, $PROGRAM.
import os
import subprocess
import threading

N = 100_000
MAX_PAGE_BYTES = 16 << 20
OPTIONS = ".SH OPTIONS\n"
SYNOPSIS = ".SH SYNOPSIS\n"
LABEL = OPTIONS + ".TP\n"
DEFINITION = LABEL + "-a=X\n"


def numbered(pattern, count=N):
    """Repeats the pattern, with its number in place of each #."""
    return "".join(pattern.replace("#", str(number)) for number in range(count))


def filled(start, unit, end=""):
    """Returns a page that's just under the limit."""
    return start + unit * ((MAX_PAGE_BYTES - len(start) - len(end)) // len(unit)) + end


def largest_page():
    return (DEFINITION + "Some words. " * 1_500_000).encode()[:MAX_PAGE_BYTES]


def run(name, page, exit_code=0, max_mib=400, flags=(), shows=None):
    """Returns what the program printed, on both streams.

    `shows` says how many times each of some texts has to be in that. The system counts this
    script's own peak memory as the program's too, so run the pages with the lowest limits first.
    """
    with open("page.1", "wb") as file:
        file.write(page if isinstance(page, bytes) else page.encode())
    command = [os.environ["PROGRAM"], *flags, "page.1"]
    with subprocess.Popen(command, stdout=subprocess.PIPE, stderr=subprocess.STDOUT) as process:
        timer = threading.Timer(60, process.kill)
        timer.start()
        output = process.stdout.read().decode()
        timer.cancel()
        _, status, usage = os.wait4(process.pid, 0)
    code = os.waitstatus_to_exitcode(status)
    assert code == exit_code, f"{name}: it exited with {code}, after {output[-200:]!r}"
    assert usage.ru_maxrss >> 10 <= max_mib, f"{name}: it took {usage.ru_maxrss >> 10} MiB"
    for text, count in (shows or {}).items():
        assert output.count(text) == count, f"{name}: it printed {text!r} {output.count(text)} times"
    return output
