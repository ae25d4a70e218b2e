# Trials of the built program on large inputs. They measure the saved pictures themselves, since
# every quality that the program prints comes from the same manifest.
import filecmp
import os
import pathlib
import random
import shutil
import struct

from pictures import quality_of, read_picture, squared_error
from program import Table, run, send_options

# The formats, from the tops of src/packet.stet, src/plan.stet and src/manifest.stet.
PACKET_HEADER = struct.Struct(">2sIHHH")  # version, id, count, first layer's need, number
WORDS_HEADER = struct.Struct(">HH")  # the words' need and rows, which follow in version P2
MANIFEST_HEADER = struct.Struct(">HHBB")  # width, height, channels, number of layers
MANIFEST_ENTRY = struct.Struct(">HH6s")  # a layer's need, rows and squared error
CHECKSUM_SIZE = 4
ROW_BYTES = 2
MAX_LAYERS = 24
MAX_MANIFEST_SIZE = MANIFEST_HEADER.size + MAX_LAYERS * MANIFEST_ENTRY.size


def send(photo, options):
    """Sends to sent/, and returns the table and the names of the packets."""
    return Table(run("send", photo, "--out", "sent", *options)), sorted(os.listdir("sent"))


def read_packet(name):
    """Returns how many packets the first layer needs, and this one's payload."""
    packet = pathlib.Path("sent", name).read_bytes()
    version, _, _, first_need, _ = PACKET_HEADER.unpack_from(packet)
    start = PACKET_HEADER.size + {b"P1": 0, b"P2": WORDS_HEADER.size}[version]
    return first_need, packet[start:-CHECKSUM_SIZE]


def promised_errors(names):
    """Reads each layer's squared error from the manifest in the packets."""
    # It goes across the first layer's packets, a row at a time.
    first_need, _ = read_packet(names[0])
    used = min(first_need, MAX_MANIFEST_SIZE // ROW_BYTES)
    payloads = [read_packet(name)[1] for name in names[:used]]
    rows = range(0, MAX_MANIFEST_SIZE, ROW_BYTES)
    message = b"".join(payload[at : at + ROW_BYTES] for at in rows for payload in payloads)

    *_, layer_count = MANIFEST_HEADER.unpack_from(message)
    entries = message[MANIFEST_HEADER.size :][: layer_count * MANIFEST_ENTRY.size]
    return [int.from_bytes(error, "big") for *_, error in MANIFEST_ENTRY.iter_unpack(entries)]


def receive_some(names, count, picture, exit_code=0):
    """Receives a random choice of the packets, and returns the lines that were printed."""
    os.mkdir("arrived")
    for name in random.Random(picture).sample(names, count):
        os.link(f"sent/{name}", f"arrived/{name}")
    printed = run("receive", "arrived", "--out", picture, exit_code=exit_code)
    shutil.rmtree("arrived")
    return printed


def received_quality(names, count, picture):
    """Saves the picture from that many packets, and returns the quality that's reported."""
    return receive_some(names, count, picture)[-1].split(": ")[1]


def is_same(a, b):
    filecmp.clear_cache()
    return filecmp.cmp(a, b, shallow=False)


def check_layer(photo, table, names, layer, promised_error):
    """Both ends of a layer's row give one picture, with the promised words and error."""
    row = table.layers[layer]
    assert received_quality(names, row.fewest, "fewest.ppm") == row.quality
    assert received_quality(names, row.most, "most.ppm") == row.quality
    assert is_same("fewest.ppm", "most.ppm")

    (magic, *sizes), original = read_picture(photo)
    header, saved = read_picture("fewest.ppm")
    assert header == [magic, *(f"# {line}\n".encode() for line in table.word_lines), *sizes]

    error = squared_error(original, saved)
    assert error == promised_error, (layer, error, promised_error)
    assert quality_of(error, len(original)) == row.quality, (layer, error, row.quality)


def check_too_few(table, names, words_in):
    """One short of the first layer there's no picture, and one short of the words, nothing."""
    words_come_first = words_in is not None and words_in < table.first_need
    assert (table.words_only is not None) == words_come_first

    for count in {table.first_need - 1} | ({words_in - 1, words_in} if words_come_first else set()):
        printed = receive_some(names, count, "none.ppm", exit_code=1)
        assert not os.path.exists("none.ppm")
        if words_come_first and count >= words_in:
            assert printed[1:] == table.word_lines
        else:
            assert printed == []


def trial(photo, packets, size, every_layer=False, words={}, words_in=None):
    """Sends a photograph, and measures the saved pictures against its table.

    It tries the first, middle and last layers, or every one, and returns how many it tried.
    """
    table, names = send(photo, send_options(packets, size, words, words_in))
    assert table.word_lines == [f"{heading}: {text}" for heading, text in words.items()]
    assert [os.path.getsize(f"sent/{name}") for name in names] == [size] * packets

    errors = promised_errors(names)
    assert len(errors) == len(table.layers)
    layers = range(len(errors)) if every_layer else sorted({0, len(errors) // 2, len(errors) - 1})
    for layer in layers:
        # A layer that's no better than an earlier one keeps the earlier picture.
        check_layer(photo, table, names, layer, min(errors[: layer + 1]))

    check_too_few(table, names, words_in)
    shutil.rmtree("sent")
    return len(layers)


def preview_trial(photo, packets, size, words={}, words_in=None):
    """Compares the previews from the fewest packets and from all with what `receive` saves."""
    options = send_options(packets, size, words, words_in)
    table, names = send(photo, options)
    for count, command in [
        (table.first_need, ["plan"]),
        (packets, ["send", "--out", "again", "--arrivals", packets]),
    ]:
        shown = run(*command, photo, "--preview", "look.ppm", *options)
        quality = received_quality(names, count, "desk.ppm")
        preview_line = f"Preview from {count:,} packet{'s' * (count > 1)}: {quality}"
        assert shown == table.lines + [preview_line]
        assert is_same("look.ppm", "desk.ppm")

    assert sorted(os.listdir("again")) == names
    assert filecmp.cmpfiles("sent", "again", names, shallow=False)[0] == names
    shutil.rmtree("sent")
    shutil.rmtree("again")
