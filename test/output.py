#!/usr/bin/env python3
# Runs the built program, $PROGRAM, to each of its exit codes, with a standard output that can't be
# written. Each run has to equal one whose output is read, but for saying that it was lost.
import os
import pathlib
import shutil
import signal
import subprocess

from pictures import paint
from program import LONGEST_WORDS, closed_pipe, run, send_options

LOST = b"The program couldn't write its standard output.\n"

paint("one.ppm", 8, 8)
paint("two.ppm", 9, 8)
paint("three.ppm", 100, 100)
run("send", "one.ppm", "-o", "a", "-n", 2, "-l", 10)
run("send", "two.ppm", "-o", "b", *send_options(8, 1200, LONGEST_WORDS))
run("send", "three.ppm", "-o", "c", "-n", 20, "-s", 100, "-l", 0, "--credit=A", "--words-in=1")

# Each has its exit code, how many files it saves, and its arguments.
RUNS = [
    (0, 0, "--help"),
    (0, 0, "plan ../one.ppm -n 2 -l 10"),
    (0, 3, "send ../one.ppm -n 2 -l 10 -o out --preview look"),
    (0, 1, "receive ../a ../c/00000.pkt -o got"),
    (1, 0, "receive ../c/00000.pkt -o got"),
    (1, 0, "receive ../one.ppm -o got"),
    (2, 0, "plan ../one.ppm"),
    (2, 0, "plan missing -n 2 -l 10"),
    (3, 2, "send ../one.ppm -n 2 -l 10 -o out --preview missing/look"),
    (3, 0, "receive ../a ../c/00000.pkt -o missing/got"),
    (3, 0, "receive ../a ../b -o missing/got"),
    (4, 2, "receive ../a ../b -o got"),
    (4, 2, "receive ../a ../b ../c/00000.pkt -o got"),
]


def outcome(arguments, redirection="", stdout=subprocess.PIPE):
    """Returns how a run in an empty folder ended, and the files that it left there."""
    os.mkdir("work")
    command = f'exec "$PROGRAM" {arguments} {redirection}'
    result = subprocess.run(command, shell=True, cwd="work", stdout=stdout, stderr=subprocess.PIPE)
    files = {path: path.read_bytes() for path in pathlib.Path("work").rglob("*") if path.is_file()}
    shutil.rmtree("work")
    return result, files


for code, file_count, arguments in RUNS:
    usual, saved = outcome(arguments)
    assert usual.returncode == code and LOST not in usual.stderr, arguments
    assert len(saved) == file_count, arguments

    # A run that prints nothing loses nothing.
    if_lost = (101 if code in (0, 4) else code, usual.stderr + LOST)
    for redirection in ["> /dev/full", ">&-", "1< /dev/null"]:
        result, files = outcome(arguments, redirection)
        expected = if_lost if usual.stdout else (code, usual.stderr)
        assert (result.returncode, result.stderr) == expected, result
        assert files == saved, result

    # A closed pipe ends it quietly.
    with closed_pipe() as pipe:
        result, files = outcome(arguments, stdout=pipe)
    assert result.returncode == (-signal.SIGPIPE if usual.stdout else code), result
    assert usual.stderr.startswith(result.stderr) and files == saved, result
