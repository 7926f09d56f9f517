#!/usr/bin/env python3
"""Checks that the built program writes both outputs or changes no file, whatever each output is.

This is a script because a simulated machine has no redirects, named pipes or /dev/full.
"""
import contextlib
import itertools
import os
import pathlib
import resource
import signal
import subprocess
import tempfile

from helpers import contents

# With this many services, the key is larger than the chart.
BILL = "date,service,cost\n" + "".join(f"2026-01-01,service {n},1\n" for n in range(1000))
COMMAND = 'exec "$PROGRAM" bill --width 400 --height 200'

# Each is an argument, and the file that should get the output. {0} is chart or key.
FILES = [("{0}.old", "{0}.old"), ("{0}.new", "{0}.new"), ("{0}.link", "{0}.old"),
         ("{0}.dangling", "{0}.new")]
STREAMS = [
    ("/dev/null", None),
    ("/dev/stdout > ../{0}", "../{0}"),
    ("/dev/stdout > >(cat > ../{0})", "../{0}"),
    ("stdout.link > ../{0}", "../{0}"),
    ("/dev/fd/3 3> ../{0}", "../{0}"),
    (">(cat > ../{0})", "../{0}"),
]

# Each is an argument, and the message for it.
BAD_FILES = [
    ("missing/out", '"missing/out": no such file or folder'),
    ("folder", '"folder": it\'s a folder'),
    ("bill/out", '"bill/out": it isn\'t a folder'),
    ("bad.link", '"bill/out": it isn\'t a folder'),
]
BAD_STREAMS = [
    ("/dev/full", '"/dev/full": the disk is full'),
    ("/dev/stdout > /dev/full", '"standard output": the disk is full'),
]


@contextlib.contextmanager
def new_folder():
    with tempfile.TemporaryDirectory(dir=".") as temporary:
        folder = pathlib.Path(temporary, "work")
        (folder / "folder").mkdir(parents=True)
        (folder / "bill").write_text(BILL)
        os.symlink("/dev/stdout", folder / "stdout.link")
        os.symlink("bill/out", folder / "bad.link")
        for name in "chart", "key":
            (folder / f"{name}.old").write_text(f"the old {name}")
            (folder / f"{name}.old").chmod(0o640)
            os.symlink(f"{name}.old", folder / f"{name}.link")
            os.symlink(f"{name}.new", folder / f"{name}.dangling")
        yield folder


def run(folder, chart, key, **options):
    # A cat inherits standard error, so this waits for it too.
    command = f"{COMMAND} --chart {chart.format('chart')} --key {key.format('key')}"
    done = subprocess.run(["bash", "-c", command], cwd=folder, stderr=subprocess.PIPE, text=True,
                          timeout=60, **options)
    return done.returncode, done.stderr


def refusal(message):
    return 2, f"strata: {message}\n"


def check_unchanged(chart, key, expected_ending, **options):
    with new_folder() as folder:
        before = contents(folder)
        ending = run(folder, chart, key, **options)
        assert contents(folder) == before, f"a file was changed by --chart {chart} --key {key}"
        assert ending == expected_ending, (chart, key, ending)


def check_written(chart, key):
    with new_folder() as folder:
        expected = contents(folder)
        assert run(folder, chart[0], key[0]) == (0, ""), (chart, key)
        for name, (_, place) in ("chart", chart), ("key", key):
            if place is None:
                continue
            path = folder / place.format(name)
            assert path.read_bytes() == GOOD[name], (chart, key)
            if path.parent == folder:
                mode, _ = expected.get(path.name, expected["bill"])
                expected[path.name] = mode, GOOD[name]
        assert contents(folder) == expected, (chart, key)


def check_nothing_sent(chart, key, message):
    with new_folder() as folder:
        assert run(folder, chart, key) == refusal(message), (chart, key)
        assert all(path.stat().st_size == 0 for path in folder.parent.iterdir() if path != folder)


def limit_files_to(size):
    return lambda: resource.setrlimit(resource.RLIMIT_FSIZE, (size, size))


with new_folder() as folder:
    assert run(folder, "chart", "key") == (0, "")
    GOOD = {name: (folder / name).read_bytes() for name in ("chart", "key")}
assert len(GOOD["chart"]) < len(GOOD["key"])

for file, other in itertools.product(FILES, FILES + STREAMS):
    check_written(file, other)
    check_written(other, file)
check_written(STREAMS[-1], STREAMS[-1])

for (file, _), (bad, message) in itertools.product(FILES, BAD_FILES + BAD_STREAMS):
    check_unchanged(file, bad, refusal(message))
    check_unchanged(bad, file, refusal(message))

for (stream, _), (bad, message) in itertools.product(STREAMS, BAD_FILES):
    check_nothing_sent(stream, bad, message)
    check_nothing_sent(bad, stream, message)

for name in "chart", "key":
    check_unchanged("chart.old", "key.old", refusal(f'"{name}.old": it\'s too large'),
                    preexec_fn=limit_files_to(len(GOOD[name]) - 1))

# A pipe whose reader has gone, as after `| head`. Python ignores SIGPIPE, as systemd does, and
# passes that on unless it's told to restore the signal.
reader, closed_pipe = os.pipe()
os.close(reader)
for stream, restore_signals, ending in [
    ("/dev/stdout", True, (-signal.SIGPIPE, "")),
    ("/dev/fd/1", True, (-signal.SIGPIPE, "")),
    ("/dev/./stdout", True, (-signal.SIGPIPE, "")),
    ("/dev/stdout", False, refusal('"standard output": it\'s closed')),
    ("stdout.link", True, refusal('"stdout.link": it\'s closed')),
]:
    for file, _ in FILES:
        check_unchanged(file, stream, ending, stdout=closed_pipe, restore_signals=restore_signals)
        check_unchanged(stream, file, ending, stdout=closed_pipe, restore_signals=restore_signals)
