#!/usr/bin/env python3
# Runs the built program, $PROGRAM, on a sweep of the largest array: 65,536 elements, in frames of
# every format, with planted stuck bits and wiring faults, noise, a lost step, a damaged copy of some
# frames, and some damage that the check byte misses. It runs with no warm-up, and then with one.
import itertools
import os
import random
import subprocess

ELEMENTS = 65536
STEPS = [0, 1, 2, 255, 256, 65535]
LOST_STEP = 300
REPEATS = 100
TOLERANCE = 2
NAMES = [f"phase bit {bit}" for bit in range(6)] + [f"attenuator bit {bit}" for bit in range(5)]
rng = random.Random(1)


def crc8(data):
    check = 0
    for byte in data:
        check ^= byte
        for _ in range(8):
            check = (check << 1) ^ 0x107 if check & 0x80 else check << 1
    return check


def xor(data):
    check = 0
    for byte in data:
        check ^= byte
    return check


# Each format's sync word, check, record and most records in a frame.
FORMATS = [
    ("eb90", xor, "00{0:06b}000{1:05b}", 125),
    ("faf320", lambda data: sum(data) % 256, "00000{1:05b}{0:06b}", 125),
    ("1acffc1d", crc8, "{0:06b}{1:05b}", 182),
]


def frame(sync, check, record, step, first, codes):
    bits = f"{step:016b}{first:016b}" + "".join(record.format(c % 64, c // 64) for c in codes)
    bits += "0" * (-len(bits) % 8)
    checked = bytes([len(bits) // 8]) + int(bits, 2).to_bytes(len(bits) // 8, "big")
    return bytes.fromhex(sync) + checked + bytes([check(checked)])


def element_list(elements):
    neighbors = itertools.groupby(enumerate(elements), lambda pair: pair[1] - pair[0])
    runs = [[element for _, element in run] for _, run in neighbors]
    return ", ".join(f"{run[0]}-{run[-1]}" if len(run) > 1 else f"{run[0]}" for run in runs)


# Each cause's words, with the ways in which it turns a command into what this bit reads.
def wiring_faults(bit):
    others = [other for other in range(11) if other != bit]
    yield "is inverted", [lambda code: ~code >> bit & 1]
    for other in others:
        yield f"follows {NAMES[other]}", [lambda code, other=other: code >> other & 1]
    for other in others:
        yield f"is shorted to {NAMES[other]}", [
            lambda code, other=other: code >> bit & code >> other & 1,
            lambda code, other=other: (code >> bit | code >> other) & 1,
        ]


commanded = {step: [rng.randrange(2048) for _ in range(ELEMENTS)] for step in STEPS}

# No frame has this step. It repeats one of each element's other commands, or else has a new one.
lost = [rng.choice([*own, rng.randrange(2048)]) for own in zip(*commanded.values())]
with open("log", "w") as log:
    for step, codes in [*commanded.items(), (LOST_STEP, lost)]:
        log.writelines(f"{step} {e} {c % 64} {c // 64}\n" for e, c in enumerate(codes))

faulty = [0, ELEMENTS - 1] + rng.sample(range(1, ELEMENTS - 1), 500)
faults = [(e, rng.randrange(11), lambda _, value=rng.randrange(2): value) for e in faulty]
for element in [0, ELEMENTS - 1] + rng.sample(range(1, ELEMENTS - 1), 500):
    bit = rng.randrange(11)
    _, ways = rng.choice(list(wiring_faults(bit)))
    faults.append((element, bit, rng.choice(ways)))

sweep, decoded, damaged = bytearray(), 0, 0
reads = []
for step in STEPS:
    read = list(commanded[step])
    for element, bit, way in faults:
        read[element] = read[element] & ~(1 << bit) | way(commanded[step][element]) << bit
    reads.append(read)
    first = 0
    while first < ELEMENTS:
        sync, check, record, most = rng.choice(FORMATS)
        codes = read[first:first + rng.choice([1, most, rng.randint(1, most)])]
        sweep += frame(sync, check, record, step, first, codes) + b"\xeb\x00" * rng.randrange(3)
        decoded += 1
        if rng.randrange(20) == 0:
            # Were this copy decoded, it would clear every stuck bit in it.
            inverse = frame(sync, check, record, step, first, [code ^ 2047 for code in codes])
            sweep += inverse[:-1] + bytes([inverse[-1] ^ 1])
            damaged += 1
        first += len(codes)

# Each element's step, command and reading in each of its frames, with how often that frame comes.
stepped = [
    [(step, commanded[step][e], read[e], REPEATS) for step, read in zip(STEPS, reads)]
    for e in range(ELEMENTS)
]

# These frames come once, and each has a flipped bit under a good check byte. Some elements get two
# such bits.
flipped = []
noisy = rng.sample(range(ELEMENTS), 300)
for element in noisy + noisy[:100]:
    bit = rng.randrange(11)
    for at in rng.sample(range(len(STEPS)), rng.randint(1, TOLERANCE + 1)):
        code = reads[at][element] ^ 1 << bit
        flipped.append(frame(*rng.choice(FORMATS)[:3], STEPS[at], element, [code]))
        stepped[element].append((STEPS[at], commanded[STEPS[at]][element], code, 1))

with open("capture", "wb") as capture:
    capture.writelines([sweep] * REPEATS + flipped)


def check(warm_up):
    samples = [[sample[1:] for sample in own if sample[0] >= warm_up] for own in stepped]
    in_warm_up = sum(times for own in stepped for step, _, _, times in own if step < warm_up)

    findings, named, faulty_lines, tolerated = [], set(), [], []
    for element, own in enumerate(samples):
        if all(code == read for code, read, _ in own):
            continue
        frames = sum(times for _, _, times in own)
        unstuck = []
        for bit, name in enumerate(NAMES):
            wrong = sum(times for code, read, times in own if (code ^ read) >> bit & 1)
            if wrong == 0:
                continue
            misread = {read >> bit & 1 for code, read, _ in own if (code ^ read) >> bit & 1}
            right = {read >> bit & 1 for code, read, _ in own if not (code ^ read) >> bit & 1}
            if len({read >> bit & 1 for _, _, read, _ in stepped[element]}) == 1:
                evidence = f"frames that show it: {wrong} of {frames}"
                value = min(misread)
                findings.append(f"element {element}: {name} is stuck at {value} ({evidence})")
                named.add((element, bit))
                continue
            fitting = [
                words for words, ways in wiring_faults(bit)
                if len(misread | right) == 2
                and any(all(way(code) == read >> bit & 1 for code, read, _ in own) for way in ways)
            ]
            leads = [0, 0]
            for code, read, times in own:
                leads[code >> bit & 1] += -times if (code ^ read) >> bit & 1 else times
            noise = wrong if wrong <= TOLERANCE and not fitting and min(leads) > 0 else 0
            if len(fitting) > 3:
                cause = f"fits {len(fitting)} wiring faults"
            elif fitting:
                cause = " or ".join(fitting)
            else:
                cause = f"sometimes sticks at {min(misread)}" if len(misread) == 1 else "is erratic"
            evidence = f"wrong in {wrong} of {frames} compared frames"
            unstuck.append((noise, f"element {element}: {name} {cause} ({evidence})"))
        for noise, line in unstuck:
            if noise > 0 and sum(count for count, _ in unstuck) <= TOLERANCE:
                tolerated.append(element)
            else:
                faulty_lines.append(line)

    hidden = [
        element for element, own in enumerate(samples)
        if any(
            not any(code >> one & 1 > code >> zero & 1 for code, _, _ in own)
            for one, zero in itertools.permutations(range(11), 2)
            if lost[element] >> one & 1 > lost[element] >> zero & 1
        )
    ]

    # In so few random steps, each bit stays put in thousands of elements.
    untested = []
    for bit, name in enumerate(NAMES):
        values = [{read >> bit & 1 for _, read, _ in own} for own in samples]
        unmoved = [element for element, seen in enumerate(values) if len(seen) == 1]
        listed = element_list(e for e in unmoved if (e, bit) not in named)
        untested.append(f"{name} is untested in elements: {listed}")

    matching = sum(times for own in samples for code, read, times in own if code == read)
    different = sum(times for own in samples for code, read, times in own if code != read)
    expected = [
        f"frames in capture: {decoded * REPEATS + len(flipped)} decoded, "
        f"{damaged * REPEATS} with a bad check byte, 0 malformed, 0 cut short",
        f"readings: {matching} as commanded, {different} different, 0 with no command"
        + (f", {in_warm_up} in the warm-up" if warm_up > 0 else ""),
        f"lost frames could hide a short in elements: {element_list(hidden)}",
        *untested,
        f"stuck bits: {len(findings)}",
        *findings,
        f"faulty bits: {len(faulty_lines)}",
        *faulty_lines,
        f"tolerated bits: {len(tolerated)}, in elements: {element_list(sorted(set(tolerated)))}",
    ]

    options = ["--tolerate", str(TOLERANCE), "--warm-up", str(warm_up)]
    command = [os.environ["PROGRAM"], *options, "log", "capture"]
    run = subprocess.run(command, capture_output=True, text=True)
    assert (run.returncode, run.stderr) == (1, ""), (run.returncode, run.stderr)
    assert run.stdout.splitlines() == expected, run.stdout[:2000]


check(warm_up=0)
check(warm_up=2)
