#!/usr/bin/env python3
# Runs the built program, $PROGRAM, on inputs of the largest size, and checks all that it prints.
import hashlib
import itertools
import os
import subprocess
import time

LIMIT = 67_108_864
BGN = b"BGN*00*R*20240115~"


def interchange(groups, control=1):
    header = b"ISA*00*          *00*          *ZZ*SHOP           *ZZ*DEPOT          "
    header += b"*240115*1200*U*00401*%09d*0*P*>~" % control
    return header + b"".join(groups) + b"IEA*%d*%09d~" % (len(groups), control)


def group(sets, control=1):
    return b"GS*AN*****%d**004010~%sGE*%d*%d~" % (control, b"".join(sets), len(sets), control)


def transaction(body, control=1):
    return b"ST*180*%04d~%sSE*%d*%04d~" % (control, body, body.count(b"~") + 2, control)


def one_set(body):
    return interchange([group([transaction(body)])])


def digest(pieces):
    hashed = hashlib.sha256()
    for piece in pieces:
        hashed.update(piece)
    return hashed.digest()


def expect(name, data, arguments, output=(), error=b"", size=LIMIT):
    """Pads the input to `size`, and offers it both as in.edi and on standard input."""
    assert size - (1 << 20) < len(data) <= size, (name, len(data))
    with open("in.edi", "wb") as file:
        file.write(data.ljust(size))

    start = time.monotonic()
    source = subprocess.Popen(["cat", "in.edi"], stdout=subprocess.PIPE, stderr=subprocess.DEVNULL)
    with source, subprocess.Popen(
        [os.environ["PROGRAM"], *arguments],
        stdin=source.stdout, stdout=subprocess.PIPE, stderr=subprocess.PIPE,
    ) as run:
        printed = digest(iter(lambda: run.stdout.read(1 << 20), b""))
        message = run.stderr.read()

    print(f"{name}: {time.monotonic() - start:.1f} s")
    assert (run.returncode, message) == (1 if error else 0, error), (name, run.returncode, message)
    assert printed == digest(output), name


most_items = one_set(BGN + b"RDR*RT~" + b"BLI*UP*1*1~" * 6_100_000)
line = b"SHOP\tR\t00\t2024-01-15\tUP\t1\t1\tEA\tRT\t\n"
expect("the most items", most_items, ["in.edi"], [line * 10_000] * 610)
expect("their totals", most_items, ["--totals"], [b"00\tRT\tEA\t6100000\t6100000\n"])
for operand in ["in.edi", "-"]:
    expect("a byte too many", most_items, [operand], error=b"error: too-large\n", size=LIMIT + 1)

late_fault = most_items.replace(b"1~SE", b"0~SE")
expect("a fault in the last item", late_fault, [], error=b"error: bad-element at segment 6100005\n")

largest_sum = one_set(BGN + b"RDR*RT~" + b"BLI*UP*1*999999999.999~" * 2_917_001)
row = b"00\tRT\tEA\t2917001\t2917000999997082.999\n"
expect("a sum that a float would round", largest_sum, ["--totals"], [row])

# The input has these in falling order, so that the program has to sort them all.
characters = sorted(set(range(32, 127)) - set(b"*>~"))
codes = [bytes(pair) for pair in itertools.product(characters, repeat=2)]
every_unit = b"".join(b"BLI*UP*1*1*%s~" % unit for unit in reversed(codes))
dispositions = codes[:565]
sets = [
    transaction(BGN + b"RDR*%s~" % disposition + every_unit, control)
    for control, disposition in enumerate(reversed(dispositions))
]
rows = (
    b"".join(b"00\t%s\t%s\t1\t1\n" % (disposition, unit) for unit in codes)
    for disposition in dispositions
)
expect("the most rows", interchange([group(sets)]), ["--totals"], rows)

expect("the most segments", one_set(BGN + b"N1~" * 22_369_000), [])
expect("the longest segment", one_set(BGN + b"RDR" + b"*" * (LIMIT - 300) + b"~"), [])

empty = transaction(BGN)
expect("the most sets", interchange([group([transaction(BGN, n) for n in range(1_500_000)])]), [])
expect("the most groups", interchange([group([empty], n) for n in range(870_000)]), [])
interchanges = b"".join(interchange([group([empty])], n) for n in range(355_000))
expect("the most interchanges", interchanges, [])
