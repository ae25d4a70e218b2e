#!/usr/bin/env python3
# Runs the built program, $PROGRAM, on one whole photograph among the stray packets of many others.
import os
import pathlib
import subprocess

from trials import paint


def run(*arguments, **options):
    options.setdefault("stdout", subprocess.PIPE)
    return subprocess.run([os.environ["PROGRAM"], *arguments], **options)


def send(photo, folder, packets, loss):
    """Returns the photograph's id."""
    return run("send", photo, "-o", folder, "-n", packets, "-l", loss, check=True).stdout[11:19]


def read(path):
    return pathlib.Path(os.fsdecode(path)).read_bytes()


paint("mine.ppm", 640, 480)
mine = send("mine.ppm", "in", "100", "10")
run("receive", "in", "-o", "alone.ppm", check=True)

ids = [mine]
for width in range(20, 220):
    paint("other.ppm", width, 20)
    ids.append(send("other.ppm", f"other{width}", "5", "30"))
    os.rename(f"other{width}/00003.pkt", f"in/stray{width}")

# The folder is outside the working one, and its name isn't UTF-8.
os.mkdir("work")
os.mkdir(b"desk\xff")
result = run("receive", "../in", "-o", b"../desk\xff/got.ppm", cwd="work")
assert result.returncode == 4
saved = [line for line in result.stdout.splitlines() if line.startswith(b"Saved as")]
assert saved == [b"Saved as ../desk\xff/got-%s.ppm" % each for each in sorted(ids)]
assert read(b"desk\xff/got-%s.ppm" % mine) == read("alone.ppm")

# Every picture is saved even if nobody reads the reports.
reader, writer = os.pipe()
os.close(reader)
run("receive", "../in", "-o", "got", cwd="work", stdout=writer)
assert sorted(os.listdir(b"work")) == [b"got-%s" % each for each in sorted(ids)]

# The limits allow any file, but a link that leads out of a packet folder still isn't followed.
os.symlink("../in/00000.pkt", "other20/link")
assert b"(1 damaged, 0 repeated" in run("receive", "other20", "-o", "linked", check=True).stdout
