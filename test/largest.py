#!/usr/bin/env python3
# Runs the built program, $PROGRAM, on inputs of the largest size, and checks all that it prints.
import hashlib
import itertools
import os
import random
import subprocess
import time

from inputs import BGN, LIMIT, group, interchange, notice, with_sets


def digest(pieces):
    hashed = hashlib.sha256()
    for piece in pieces:
        hashed.update(piece)
    return hashed.digest()


def expect(name, data, arguments, output=(), error=b"", size=LIMIT):
    """Pads the input to `size`, and offers it both as in.edi and on standard input."""
    assert size - (1 << 20) < len(data) <= size, (name, len(data))
    with open("in.edi", "wb") as file:
        file.write(data.ljust(size))

    start = time.monotonic()
    source = subprocess.Popen(["cat", "in.edi"], stdout=subprocess.PIPE, stderr=subprocess.DEVNULL)
    with source, subprocess.Popen(
        [os.environ["PROGRAM"], *arguments],
        stdin=source.stdout, stdout=subprocess.PIPE, stderr=subprocess.PIPE,
    ) as run:
        printed = digest(iter(lambda: run.stdout.read(1 << 20), b""))
        message = run.stderr.read()

    print(f"{name}: {time.monotonic() - start:.1f} s")
    assert (run.returncode, message) == (1 if error else 0, error), (name, run.returncode, message)
    assert printed == digest(output), name


most_items = with_sets([BGN + b"RDR*RT~" + b"BLI*UP*1*1~" * 6_100_000])
line = b"SHOP\tR\t00\t2024-01-15\tUP\t1\t1\tEA\tRT\t\n"
expect("the most items", most_items, ["in.edi"], [line * 10_000] * 610)
expect("their totals", most_items, ["--totals"], [b"00\tRT\tEA\t6100000\t6100000\n"])
expect("all of them open", most_items, ["--open"], [line * 10_000] * 610)
for operand in ["in.edi", "-"]:
    expect("a byte too many", most_items, [operand], error=b"error: too-large\n", size=LIMIT + 1)

late_fault = most_items.replace(b"1~SE", b"0~SE")
expect("a fault in the last item", late_fault, [], error=b"error: bad-element at segment 6100005\n")

largest_sum = with_sets([BGN + b"RDR*RT~" + b"BLI*UP*1*999999999.999~" * 2_917_001])
row = b"00\tRT\tEA\t2917001\t2917000999997082.999\n"
expect("a sum that a float would round", largest_sum, ["--totals"], [row])

# The input has these in falling order, so that the program has to sort them all.
characters = sorted(set(range(32, 127)) - set(b"*>~"))
codes = [bytes(pair) for pair in itertools.product(characters, repeat=2)]
codes.remove(b"  ")  # It counts as no code.
every_unit = b"".join(b"BLI*UP*1*1*%s~" % unit for unit in reversed(codes))
dispositions = codes[:565]
sets = [
    notice(b"BGN*00*%d*20240115~RDR*%s~" % (control, disposition) + every_unit, control)
    for control, disposition in enumerate(reversed(dispositions))
]
rows = (
    b"".join(b"00\t%s\t%s\t1\t1\n" % (disposition, unit) for unit in codes)
    for disposition in dispositions
)
expect("the most rows", interchange([group(sets)]), ["--totals"], rows)
rows = (
    b"".join(b"%s\t%s\t1\t1\n" % (disposition, unit) for unit in codes)
    for disposition in dispositions
)
expect("the most open rows", interchange([group(sets)]), ["--open", "--totals"], rows)

expect("the most segments", with_sets([BGN + b"N1~" * 22_369_000]), [])
expect("the longest segment", with_sets([BGN + b"RDR" + b"*" * (LIMIT - 300) + b"~"]), [])

empty = notice(BGN)
expect("the most sets", with_sets([BGN] * 1_500_000), [])
expect("the most groups", interchange([group([empty], n) for n in range(870_000)]), [])
interchanges = b"".join(interchange([group([empty])], n) for n in range(355_000))
expect("the most interchanges", interchanges, [])

names = (bytes(name) for size in [1, 2, 3, 4] for name in itertools.product(characters, repeat=size))
references = list(itertools.islice((name for name in names if not name.endswith(b" ")), 1_410_000))
most_returns = with_sets(b"BGN*00*%s*20240115~" % reference for reference in references)
lines = (b"SHOP\t%s\topen\t2024-01-15\t1\n" % reference for reference in references)
expect("the most returns", most_returns, ["--status"], lines)
expect("all of them open, and empty", most_returns, ["--open"])
all_unclear = most_returns.replace(b"BGN*00*", b"BGN*04*")
expect("all of them unclear", all_unclear, ["--open"], error=b"error: unclear at segment 4\n")

# Every notice but the earliest is a resend, and they come in no order.
years = random.Random(1).choices(range(2, 10_000), k=1_080_000)
years[500_000] = 1
resends = with_sets(b"BGN*00*R*%04d0115~RDR*RT~BLI*UP*1*1~" % year for year in years)
expect("one return", resends, ["--status"], [b"SHOP\tR\topen\t9999-01-15\t1080000\n"])
expect("its one item", resends, ["--open"], [line.replace(b"2024", b"0001")])

# Neither a copy nor a short original may cost as much as the long notice that's open.
long = BGN + b"RDR*RT~" + b"BLI*UP*1*1~" * 3_000_000
copies = with_sets([long] + [BGN.replace(b"*00*", b"*07*")] * 770_000)
expect("many copies", copies, ["--open", "--totals"], [b"RT\tEA\t3000000\t3000000\n"])
disputes = with_sets([long] + [BGN] * 770_000)
expect("many disputes", disputes, ["--open"], error=b"error: unclear at segment 3000008\n")

# Spaces count as empty however many there are.
blank_unit = with_sets([BGN + b"RDR*RT~BLI*UP*1*1*" + b" " * (LIMIT - 300) + b"~"])
expect("the longest blank element", blank_unit, [], [line])

# These are all one return, whose last notice is an original after a cancellation.
padded = with_sets(
    b"BGN*%s*R%s*20240115~" % (b"00" if n % 2 else b"01", b" " * (n % 30)) for n in range(1_140_000)
)
expect("padded references", padded, ["--status"], [b"SHOP\tR\tunclear\t2024-01-15\t1140000\n"])
expect("their last resend", padded, ["--open"], error=b"error: unclear at segment 3420001\n")
