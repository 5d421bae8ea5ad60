#!/usr/bin/env python3
# Runs the built program, $PROGRAM, on files that have the largest size between them.
import os
import subprocess
import time

from inputs import LIMIT, with_sets


def expect(name, files, arguments, output=b"", error=b"", code=0, piped=b""):
    """Names the files, as 0.edi, 1.edi and so on, ahead of the other arguments."""
    paths = [f"{n}.edi" for n in range(len(files))]
    for path, data in zip(paths, files):
        with open(path, "wb") as file:
            file.write(data)

    start = time.monotonic()
    command = [os.environ["PROGRAM"], *paths, *arguments]
    run = subprocess.run(command, input=piped, capture_output=True)
    print(f"{name}: {time.monotonic() - start:.1f} s")
    assert (run.returncode, run.stderr) == (code, error), (name, run.returncode, run.stderr)
    assert run.stdout == output, name


def day(control, items, size):
    data = with_sets([b"BGN*00*%d*20240115~RDR*RT~" % control + b"BLI*UP*1*1~" * items], control)
    assert len(data) <= size
    return data.ljust(size)


# The limit is for the files together, and whichever failure is reached first stops the run.
halves = [day(n, 3_050_000, LIMIT // 2) for n in range(2)]
too_large = {"error": b"error: too-large\n", "code": 1}
missing = {"error": b"error: not-found in absent.edi\n", "code": 3}
expect("two halves", halves, ["--totals"], b"00\tRT\tEA\t6100000\t6100000\n")
expect("a byte more in a file", halves + [b" "], ["absent.edi"], **too_large)
expect("a byte more in a pipe", halves, ["-", "absent.edi"], piped=b" ", **too_large)
expect("a missing file before it", halves, ["absent.edi", "-"], piped=b" ", **missing)
expect("no byte more", halves + [b""], [], error=b"error: empty-input in 2.edi\n", code=1)

days = [day(n, 350, LIMIT // 16_384) for n in range(16_384)]
expect("many files", days, ["--open", "--totals"], b"RT\tEA\t5734400\t5734400\n")
days[-1] = days[-1].replace(b"BGN*00*", b"BGN*04*")
unclear = b"error: unclear at segment 4 in 16383.edi\n"
expect("the last of them unclear", days, ["--open"], error=unclear, code=1)
