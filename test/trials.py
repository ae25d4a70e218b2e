# Helpers for the scripts that run the built program on large inputs.
import filecmp
import math
import os
import random
import shutil
import subprocess
import time


def paint(path, width, height):
    """Writes a PPM of waves and grain. Each row is cut from one long strip, to be quick."""
    rng = random.Random(1)
    strip = bytes(
        int(128 + 70 * math.sin(x / (300 + 40 * channel)) + 30 * math.sin(x / 17) + rng.gauss(0, 2))
        for x in range(width + 2000)
        for channel in range(3)
    )
    with open(path, "wb") as file:
        file.write(b"P6\n%d %d\n255\n" % (width, height))
        for y in range(height):
            start = 3 * int(1000 + 800 * math.sin(y / 500) + 100 * math.sin(y / 41))
            file.write(strip[start : start + 3 * width])


def run(*arguments):
    started = time.monotonic()
    output = subprocess.check_output([os.environ["PROGRAM"], *map(str, arguments)], text=True)
    print(*arguments, f"took {time.monotonic() - started:.2f} s", flush=True)
    return output.splitlines()


def receive_some(names, count, picture):
    """Receives a random choice of the packets, and returns the quality that's reported."""
    os.mkdir("arrived")
    for name in random.Random(picture).sample(names, count):
        os.link(f"sent/{name}", f"arrived/{name}")
    report = run("receive", "arrived", "--out", picture)
    shutil.rmtree("arrived")
    return report[-1].split(": ")[1].split()[0]


def trial(photo, packets, size):
    """Sends a photograph, and checks the first and last layers of its table."""
    table = run("send", photo, "--out", "sent", "--packets", packets, "--size", size, "--loss", 10)
    names = sorted(os.listdir("sent"))
    assert len(names) == packets
    assert all(os.path.getsize(f"sent/{name}") == size for name in names)

    for row in (table[3].split(), table[-1].split()):
        arrivals, quality = row[0].split("-"), row[4]
        assert receive_some(names, int(arrivals[0]), "fewest.ppm") == quality
        assert receive_some(names, int(arrivals[-1]), "most.ppm") == quality
        filecmp.clear_cache()
        assert filecmp.cmp("fewest.ppm", "most.ppm", shallow=False)
        assert filecmp.cmp(photo, "most.ppm", shallow=False) == (quality == "exact")

    shutil.rmtree("sent")
