# Helpers for the scripts that run the built program on large inputs. They measure the saved
# pictures themselves, since every quality that the program prints comes from the same manifest.
import filecmp
import math
import os
import random
import shutil
import subprocess
import time

LONGEST_WORDS = dict(Caption="é" * 1000, Credit="c" * 2000, Place="p" * 2000, Date="2028-02-29")


def paint(path, width, height):
    """Writes a PPM of waves and grain. Each row is cut from one long strip, to be quick."""
    rng = random.Random(1)
    strip = bytes(
        int(128 + 70 * math.sin(x / (300 + 40 * channel)) + 30 * math.sin(x / 17) + rng.gauss(0, 2))
        for x in range(width + 2000)
        for channel in range(3)
    )
    with open(path, "wb") as file:
        file.write(b"P6\n%d %d\n255\n" % (width, height))
        for y in range(height):
            start = 3 * int(1000 + 800 * math.sin(y / 500) + 100 * math.sin(y / 41))
            file.write(strip[start : start + 3 * width])


def run(*arguments):
    started = time.monotonic()
    output = subprocess.check_output([os.environ["PROGRAM"], *map(str, arguments)], text=True)
    shown = [str(each)[:20] for each in arguments]
    print(*shown, f"took {time.monotonic() - started:.2f} s", flush=True)
    return output.splitlines()


def read_picture(path):
    """Returns the header and the samples of a file from `paint` or from the program."""
    with open(path, "rb") as file:
        header = [file.readline()]
        while header[-1] != b"255\n":
            header.append(file.readline())
        return header, file.read()


def squared_error(a, b):
    """Works in blocks that are small enough for a float's distance to square back exactly."""
    block = 1 << 16
    assert len(a) == len(b)
    return sum(
        round(math.dist(a[at : at + block], b[at : at + block]) ** 2)
        for at in range(0, len(a), block)
    )


def quality_of(error, sample_count):
    return "exact" if error == 0 else f"{10 * math.log10(255**2 * sample_count / error):.2f} dB"


def promised_errors(names):
    """Reads each layer's squared error from the packets, as src/manifest.stet lays it out."""
    with open(f"sent/{names[0]}", "rb") as file:
        header = file.read(12)
    first_need, start = int.from_bytes(header[8:10], "big"), {b"P1": 12, b"P2": 16}[header[:2]]
    payloads = []
    for name in names[: min(first_need, 123)]:  # The longest manifest has 123 pairs of bytes.
        with open(f"sent/{name}", "rb") as file:
            payloads.append(file.read()[start:-4])
    message = b"".join(each[at : at + 2] for at in range(0, 246, 2) for each in payloads)
    return [int.from_bytes(message[10 * at + 10 : 10 * at + 16], "big") for at in range(message[5])]


def receive_some(names, count, picture):
    """Receives a random choice of the packets, and returns the quality that's reported."""
    os.mkdir("arrived")
    for name in random.Random(picture).sample(names, count):
        os.link(f"sent/{name}", f"arrived/{name}")
    try:
        return run("receive", "arrived", "--out", picture)[-1].split(": ")[1]
    finally:
        shutil.rmtree("arrived")


def send_options(packets, size, words, words_in):
    options = [f"--{heading.lower()}={text}" for heading, text in words.items()]
    options += [f"--words-in={words_in}"] if words_in else []
    return options + ["--packets", packets, "--size", size, "--loss", 10]


def trial(photo, packets, size, every_layer=False, words={}, words_in=None):
    """Sends a photograph, and measures the saved pictures against its table.

    It tries the first, middle and last layers, or every one, and returns how many it tried.
    """
    table = run("send", photo, "--out", "sent", *send_options(packets, size, words, words_in))
    lines = [f"{heading}: {text}" for heading, text in words.items()]
    assert table[1 : 1 + len(lines)] == lines
    names = sorted(os.listdir("sent"))
    assert len(names) == packets
    assert all(os.path.getsize(f"sent/{name}") == size for name in names)

    header, original = read_picture(photo)
    header[1:1] = [f"# {line}\n".encode() for line in lines]
    rows, errors = [line.split() for line in table[3 + len(lines) :]], promised_errors(names)
    words_row = rows.pop(0) if "words" in rows[0] else None
    first_need = int(rows[0][0].split("-")[0])
    assert (words_row is not None) == (words_in is not None and words_in < first_need)
    assert len(rows) == len(errors)
    layers = range(len(rows)) if every_layer else sorted({0, len(rows) // 2, len(rows) - 1})
    for layer in layers:
        arrivals, quality = rows[layer][0].split("-"), " ".join(rows[layer][4:-1])
        assert receive_some(names, int(arrivals[0]), "fewest.ppm") == quality
        assert receive_some(names, int(arrivals[-1]), "most.ppm") == quality
        filecmp.clear_cache()
        assert filecmp.cmp("fewest.ppm", "most.ppm", shallow=False)

        saved_header, saved = read_picture("fewest.ppm")
        error = squared_error(original, saved)
        assert saved_header == header
        assert error == min(errors[: layer + 1]), (layer, error, errors)
        assert quality_of(error, len(original)) == quality, (layer, error, quality)

    # One packet short of the first layer there's no picture, and one short of the words, nothing.
    for count in {first_need - 1} | ({words_in - 1, words_in} if words_row else set()):
        try:
            receive_some(names, count, "none.ppm")
            raise AssertionError("too few packets gave a picture")
        except subprocess.CalledProcessError as refusal:
            assert refusal.returncode == 1 and not os.path.exists("none.ppm")
            printed = refusal.output.splitlines()
            assert printed[1:] == lines if words_row and count >= words_in else printed == []

    shutil.rmtree("sent")
    return len(layers)


def preview_trial(photo, packets, size, words={}, words_in=None):
    """Compares the previews from the fewest packets and from all with what `receive` saves."""
    options = send_options(packets, size, words, words_in)
    table = run("send", photo, "--out", "sent", *options)
    names = sorted(os.listdir("sent"))
    first_row = next(line for line in table[2 + len(words) :] if "dB" in line or "exact" in line)
    first_need = int(first_row.split()[0].split("-")[0])
    for count, command in [
        (first_need, ["plan"]),
        (packets, ["send", "--out", "again", "--arrivals", packets]),
    ]:
        shown = run(*command, photo, "--preview", "look.ppm", *options)
        quality = receive_some(names, count, "desk.ppm")
        assert shown == table + [f"Preview from {count:,} packet{'s' * (count > 1)}: {quality}"]
        filecmp.clear_cache()
        assert filecmp.cmp("look.ppm", "desk.ppm", shallow=False)

    assert sorted(os.listdir("again")) == names
    assert filecmp.cmpfiles("sent", "again", names, shallow=False)[0] == names
    shutil.rmtree("sent")
    shutil.rmtree("again")
