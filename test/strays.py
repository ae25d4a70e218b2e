#!/usr/bin/env python3
# Runs the built program, $PROGRAM, on one whole photograph among the stray packets of many others.
import filecmp
import os
import signal

from pictures import paint
from program import Table, closed_pipe, run


def send(photo, folder, packets, loss):
    """Returns the photograph's id."""
    return Table(run("send", photo, "-o", folder, "-n", packets, "-l", loss)).id


paint("mine.ppm", 640, 480)
mine = send("mine.ppm", "in", packets=100, loss=10)
run("receive", "in", "-o", "alone.ppm")

ids = [mine]
for width in range(20, 220):
    paint("other.ppm", width, 20)
    ids.append(send("other.ppm", f"other{width}", packets=5, loss=30))
    os.rename(f"other{width}/00003.pkt", f"in/stray{width}")

# The folder is outside the working one, and its name isn't UTF-8.
desk = os.fsdecode(b"desk\xff")
os.mkdir("work")
os.mkdir(desk)
printed = run("receive", "../in", "-o", f"../{desk}/got.ppm", exit_code=4, cwd="work")
saved = [line for line in printed if line.startswith("Saved as")]
assert saved == [f"Saved as ../{desk}/got-{each}.ppm" for each in sorted(ids)]
assert filecmp.cmp(f"{desk}/got-{mine}.ppm", "alone.ppm", shallow=False)

# Every picture is saved even if nobody reads the reports.
with closed_pipe() as pipe:
    run("receive", "../in", "-o", "got", exit_code=-signal.SIGPIPE, cwd="work", stdout=pipe)
assert sorted(os.listdir("work")) == [f"got-{each}" for each in sorted(ids)]

# The limits allow any file, but a link that leads out of a packet folder still isn't followed.
os.symlink("../in/00000.pkt", "other20/link")
assert "(1 damaged, 0 repeated" in run("receive", "other20", "-o", "linked")[-1]
