# Makes photographs for the scripts, and measures pictures without the program's help.
import math
import random


def paint(path, width, height):
    """Writes a PPM of waves and grain. Each row is cut from one long strip, to be quick."""
    rng = random.Random(1)
    strip = bytes(
        int(128 + 70 * math.sin(x / (300 + 40 * channel)) + 30 * math.sin(x / 17) + rng.gauss(0, 2))
        for x in range(width + 2000)
        for channel in range(3)
    )
    with open(path, "wb") as file:
        file.write(b"P6\n%d %d\n255\n" % (width, height))
        for y in range(height):
            start = 3 * int(1000 + 800 * math.sin(y / 500) + 100 * math.sin(y / 41))
            file.write(strip[start : start + 3 * width])


def read_picture(path):
    """Returns the header and the samples of a file from `paint` or from the program."""
    with open(path, "rb") as file:
        header = [file.readline()]
        while header[-1] != b"255\n":
            header.append(file.readline())
        return header, file.read()


def squared_error(a, b):
    """Works in blocks that are small enough for a float's distance to square back exactly."""
    block = 1 << 16
    assert len(a) == len(b)
    return sum(
        round(math.dist(a[at : at + block], b[at : at + block]) ** 2)
        for at in range(0, len(a), block)
    )


def quality_of(error, sample_count):
    return "exact" if error == 0 else f"{10 * math.log10(255**2 * sample_count / error):.2f} dB"
