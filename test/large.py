#!/usr/bin/env python3
# Runs the built program, $PROGRAM, on a sweep of the largest array: 65,536 elements, in frames of
# every format, with planted faults, noise, and a damaged copy of some frames.
import itertools
import os
import random
import subprocess

ELEMENTS = 65536
STEPS = [0, 1, 2, 255, 256, 65535]
REPEATS = 100
NAMES = [f"phase bit {bit}" for bit in range(6)] + [f"attenuator bit {bit}" for bit in range(5)]
rng = random.Random(1)


def crc8(data):
    check = 0
    for byte in data:
        check ^= byte
        for _ in range(8):
            check = (check << 1) ^ 0x107 if check & 0x80 else check << 1
    return check


def xor(data):
    check = 0
    for byte in data:
        check ^= byte
    return check


# Each format's sync word, check, record and most records in a frame.
FORMATS = [
    ("eb90", xor, "00{0:06b}000{1:05b}", 125),
    ("faf320", lambda data: sum(data) % 256, "00000{1:05b}{0:06b}", 125),
    ("1acffc1d", crc8, "{0:06b}{1:05b}", 182),
]


def frame(sync, check, record, step, first, codes):
    bits = f"{step:016b}{first:016b}" + "".join(record.format(c % 64, c // 64) for c in codes)
    bits += "0" * (-len(bits) % 8)
    checked = bytes([len(bits) // 8]) + int(bits, 2).to_bytes(len(bits) // 8, "big")
    return bytes.fromhex(sync) + checked + bytes([check(checked)])


def element_list(elements):
    neighbors = itertools.groupby(enumerate(elements), lambda pair: pair[1] - pair[0])
    runs = [[element for _, element in run] for _, run in neighbors]
    return ", ".join(f"{run[0]}-{run[-1]}" if len(run) > 1 else f"{run[0]}" for run in runs)


commanded = {step: [rng.randrange(2048) for _ in range(ELEMENTS)] for step in STEPS}
with open("log", "w") as log:
    for step, codes in commanded.items():
        log.writelines(f"{step} {e} {c % 64} {c // 64}\n" for e, c in enumerate(codes))

faulty = [0, ELEMENTS - 1] + rng.sample(range(1, ELEMENTS - 1), 500)
faults = sorted((element, rng.randrange(11), rng.randrange(2)) for element in faulty)
sweep, decoded, damaged, different = bytearray(), 0, 0, 0
reads = []
for step in STEPS:
    read = list(commanded[step])
    for element, bit, value in faults:
        read[element] = read[element] & ~(1 << bit) | value << bit
        different += read[element] != commanded[step][element]
    reads.append(read)
    first = 0
    while first < ELEMENTS:
        sync, check, record, most = rng.choice(FORMATS)
        codes = read[first:first + rng.choice([1, most, rng.randint(1, most)])]
        sweep += frame(sync, check, record, step, first, codes) + b"\xeb\x00" * rng.randrange(3)
        decoded += 1
        if rng.randrange(20) == 0:
            # Were this copy decoded, it would clear every stuck bit in it.
            inverse = frame(sync, check, record, step, first, [code ^ 2047 for code in codes])
            sweep += inverse[:-1] + bytes([inverse[-1] ^ 1])
            damaged += 1
        first += len(codes)

with open("capture", "wb") as capture:
    capture.writelines([sweep] * REPEATS)

findings, named = [], set()
for element, bit, value in faults:
    showing = sum(commanded[step][element] >> bit & 1 != value for step in STEPS)
    evidence = f"frames that show it: {showing * REPEATS} of {len(STEPS) * REPEATS}"
    if showing > 0:
        findings.append(f"element {element}: {NAMES[bit]} is stuck at {value} ({evidence})")
        named.add((element, bit))

# In so few random steps, each bit stays put in some 2,000 elements.
untested = []
for bit, name in enumerate(NAMES):
    unmoved = [e for e in range(ELEMENTS) if len({read[e] >> bit & 1 for read in reads}) == 1]
    listed = element_list(e for e in unmoved if (e, bit) not in named)
    untested.append(f"{name} is untested in elements: {listed}")

matching = ELEMENTS * len(STEPS) - different
expected = [
    f"frames in capture: {decoded * REPEATS} decoded, {damaged * REPEATS} with a bad check byte, "
    "0 malformed, 0 cut short",
    f"readings: {matching * REPEATS} as commanded, {different * REPEATS} different, "
    "0 with no command",
    *untested,
    f"stuck bits: {len(findings)}",
] + findings

run = subprocess.run([os.environ["PROGRAM"], "log", "capture"], capture_output=True, text=True)
assert (run.returncode, run.stderr) == (1, ""), (run.returncode, run.stderr)
assert run.stdout.splitlines() == expected, run.stdout[:2000]
