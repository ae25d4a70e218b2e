# Helpers for the scripts that run the built program on large inputs. They measure the saved
# pictures themselves, since every quality that the program prints comes from the same manifest.
import filecmp
import os
import random
import shutil

from pictures import quality_of, read_picture, squared_error
from program import Table, run, send_options


def promised_errors(names):
    """Reads each layer's squared error from the packets, as src/manifest.stet lays it out."""
    with open(f"sent/{names[0]}", "rb") as file:
        header = file.read(12)
    first_need, start = int.from_bytes(header[8:10], "big"), {b"P1": 12, b"P2": 16}[header[:2]]
    payloads = []
    for name in names[: min(first_need, 123)]:  # The longest manifest has 123 pairs of bytes.
        with open(f"sent/{name}", "rb") as file:
            payloads.append(file.read()[start:-4])
    message = b"".join(each[at : at + 2] for at in range(0, 246, 2) for each in payloads)
    return [int.from_bytes(message[10 * at + 10 : 10 * at + 16], "big") for at in range(message[5])]


def receive_some(names, count, picture, exit_code=0):
    """Receives a random choice of the packets, and returns the lines that were printed."""
    os.mkdir("arrived")
    for name in random.Random(picture).sample(names, count):
        os.link(f"sent/{name}", f"arrived/{name}")
    printed = run("receive", "arrived", "--out", picture, exit_code=exit_code)
    shutil.rmtree("arrived")
    return printed


def received_quality(names, count, picture):
    """Saves the picture from that many packets, and returns the quality that's reported."""
    return receive_some(names, count, picture)[-1].split(": ")[1]


def trial(photo, packets, size, every_layer=False, words={}, words_in=None):
    """Sends a photograph, and measures the saved pictures against its table.

    It tries the first, middle and last layers, or every one, and returns how many it tried.
    """
    table = Table(run("send", photo, "--out", "sent", *send_options(packets, size, words, words_in)))
    lines = [f"{heading}: {text}" for heading, text in words.items()]
    assert table.word_lines == lines
    names = sorted(os.listdir("sent"))
    assert len(names) == packets
    assert all(os.path.getsize(f"sent/{name}") == size for name in names)

    header, original = read_picture(photo)
    header[1:1] = [f"# {line}\n".encode() for line in lines]
    rows, words_row, first_need = table.layers, table.words_only, table.first_need
    errors = promised_errors(names)
    assert (words_row is not None) == (words_in is not None and words_in < first_need)
    assert len(rows) == len(errors)
    layers = range(len(rows)) if every_layer else sorted({0, len(rows) // 2, len(rows) - 1})
    for layer in layers:
        quality = rows[layer].quality
        assert received_quality(names, rows[layer].fewest, "fewest.ppm") == quality
        assert received_quality(names, rows[layer].most, "most.ppm") == quality
        filecmp.clear_cache()
        assert filecmp.cmp("fewest.ppm", "most.ppm", shallow=False)

        saved_header, saved = read_picture("fewest.ppm")
        error = squared_error(original, saved)
        assert saved_header == header
        assert error == min(errors[: layer + 1]), (layer, error, errors)
        assert quality_of(error, len(original)) == quality, (layer, error, quality)

    # One packet short of the first layer there's no picture, and one short of the words, nothing.
    for count in {first_need - 1} | ({words_in - 1, words_in} if words_row else set()):
        printed = receive_some(names, count, "none.ppm", exit_code=1)
        assert not os.path.exists("none.ppm")
        assert printed[1:] == lines if words_row and count >= words_in else printed == []

    shutil.rmtree("sent")
    return len(layers)


def preview_trial(photo, packets, size, words={}, words_in=None):
    """Compares the previews from the fewest packets and from all with what `receive` saves."""
    options = send_options(packets, size, words, words_in)
    table = Table(run("send", photo, "--out", "sent", *options))
    names = sorted(os.listdir("sent"))
    for count, command in [
        (table.first_need, ["plan"]),
        (packets, ["send", "--out", "again", "--arrivals", packets]),
    ]:
        shown = run(*command, photo, "--preview", "look.ppm", *options)
        quality = received_quality(names, count, "desk.ppm")
        assert shown == table.lines + [f"Preview from {count:,} packet{'s' * (count > 1)}: {quality}"]
        filecmp.clear_cache()
        assert filecmp.cmp("look.ppm", "desk.ppm", shallow=False)

    assert sorted(os.listdir("again")) == names
    assert filecmp.cmpfiles("sent", "again", names, shallow=False)[0] == names
    shutil.rmtree("sent")
    shutil.rmtree("again")
