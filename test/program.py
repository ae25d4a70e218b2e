# Runs the built program, $PROGRAM, and reads what it prints.
import contextlib
import dataclasses
import os
import subprocess
import time

LONGEST_WORDS = dict(Caption="é" * 1000, Credit="c" * 2000, Place="p" * 2000, Date="2028-02-29")


def run(*arguments, exit_code=0, cwd=None, stdout=subprocess.PIPE):
    """Expects the exit code, and returns the lines that were printed."""
    started = time.monotonic()
    command = [os.environ["PROGRAM"], *map(str, arguments)]
    result = subprocess.run(command, cwd=cwd, stdout=stdout)
    shown = [ascii(each)[1:-1][:20] for each in command[1:]]
    print(*shown, f"took {time.monotonic() - started:.2f} s", flush=True)
    assert result.returncode == exit_code, result.returncode

    # Bytes are decoded as they are in a file's name, so those that aren't UTF-8 are kept.
    return (result.stdout or b"").decode("utf-8", "surrogateescape").splitlines()


def send_options(packets, size, words={}, words_in=None):
    options = [f"--{heading.lower()}={text}" for heading, text in words.items()]
    options += [f"--words-in={words_in}"] if words_in else []
    return options + ["--packets", packets, "--size", size, "--loss", 10]


@contextlib.contextmanager
def closed_pipe():
    """Gives the writing end of a pipe whose reader has gone."""
    reader, writer = os.pipe()
    os.close(reader)
    try:
        yield writer
    finally:
        os.close(writer)


@dataclasses.dataclass
class Row:
    fewest: int
    most: int
    quality: str  # This may also be "no picture" or "words only".


def parse_row(line):
    arrivals, *cells = line.split()
    fewest, _, most = arrivals.partition("-")

    # A layer's quality is between its three numbers and its odds.
    quality = cells[3:-1] if cells[0].isdigit() else cells[:2]
    return Row(int(fewest), int(most or fewest), " ".join(quality))


class Table:
    """What `plan` or `send` prints."""

    def __init__(self, lines):
        headings_at = next(at for at, line in enumerate(lines) if line.split()[0] == "Arrivals")
        nothing, *rows = map(parse_row, lines[headings_at + 1 :])
        assert nothing.quality == "no picture"

        self.lines = lines
        self.id = lines[0].removeprefix("Photograph ").partition(":")[0]
        self.word_lines = lines[1:headings_at]
        self.words_only = rows.pop(0) if rows[0].quality == "words only" else None
        self.layers = rows
        self.first_need = rows[0].fewest
