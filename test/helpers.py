"""Reads what the built program has written, for the scripts beside this file."""
import decimal
import os
import re
import struct
import zlib


def contents(folder):
    """Gives each link's target, and each file's mode and bytes, by its path in the folder."""
    return {
        str(path.relative_to(folder)):
            os.readlink(path) if path.is_symlink() else (path.stat().st_mode, path.read_bytes())
        for path in folder.rglob("*") if path.is_symlink() or path.is_file()
    }


def read_png(path):
    """Checks the file, and returns its rows of pixels, with three bytes for each pixel."""
    file = open(path, "rb").read()
    assert file[:8] == b"\x89PNG\r\n\x1a\n"
    chunks, at = {}, 8
    while at < len(file):
        end = at + 8 + int.from_bytes(file[at : at + 4], "big")
        assert zlib.crc32(file[at + 4 : end]) == int.from_bytes(file[end : end + 4], "big")
        chunks[file[at + 4 : at + 8]] = file[at + 8 : end]
        at = end + 4
    width, height = struct.unpack(">II", chunks[b"IHDR"][:8])
    data, size = zlib.decompress(chunks[b"IDAT"]), 1 + 3 * width
    assert len(data) == size * height and set(data[::size]) == {0}
    return [data[start + 1 : start + size] for start in range(0, len(data), size)]


def split_at_spread(key):
    """Returns the key up to "Spread", and that section's amounts by service and side.

    They're in billionths: billed, before, drawn and after.
    """
    layers, section = key.split("<h2>Spread</h2>")
    accounts = {}
    for row in re.findall(r"<tr><td>(.*)", section):
        side, name, *amounts = row.split("<td>")
        assert (name, side.lower()) not in accounts, row
        accounts[name, side.lower()] = [billionths(amount) for amount in amounts]
    return layers, accounts


def billionths(text):
    return int(decimal.Decimal(text.replace(",", "")).scaleb(9))
