#!/usr/bin/env python3
# Runs the built program, $PROGRAM, on a sweep of the largest array: 65,536 elements, in frames of
# every format, with planted stuck bits and wiring faults, noise, a lost step, a damaged copy of some
# frames, and some damage that the check byte misses. It runs with no warm-up, and then with one.
import itertools
import os
import random
import subprocess
from collections import namedtuple

ELEMENTS = 65536
STEPS = [0, 1, 2, 255, 256, 65535]
LOST_STEP = 300  # The log has this step, but no frame does.
REPEATS = 100
TOLERANCE = 2
NAMES = [f"phase bit {bit}" for bit in range(6)] + [f"attenuator bit {bit}" for bit in range(5)]
BITS = range(len(NAMES))
CODES = 1 << len(NAMES)


# Frames

def crc8(data):
    check = 0
    for byte in data:
        check ^= byte
        for _ in range(8):
            check = (check << 1) ^ 0x107 if check & 0x80 else check << 1
    return check


def xor(data):
    check = 0
    for byte in data:
        check ^= byte
    return check


Format = namedtuple("Format", "sync check record most_records")
FORMATS = [
    Format("eb90", xor, "00{0:06b}000{1:05b}", 125),
    Format("faf320", lambda data: sum(data) % 256, "00000{1:05b}{0:06b}", 125),
    Format("1acffc1d", crc8, "{0:06b}{1:05b}", 182),
]


def phase_and_attenuator(code):
    return code % 64, code // 64


def frame(form, step, first, codes):
    records = "".join(form.record.format(*phase_and_attenuator(code)) for code in codes)
    bits = f"{step:016b}{first:016b}{records}"
    bits += "0" * (-len(bits) % 8)
    checked = bytes([len(bits) // 8]) + int(bits, 2).to_bytes(len(bits) // 8, "big")
    return bytes.fromhex(form.sync) + checked + bytes([form.check(checked)])


# The sweep

# An element's codes in a frame, which comes this many times in the capture.
Reading = namedtuple("Reading", "step command read times")

# `readings` has a list for each element, and `lost_commands` has each one's command at LOST_STEP.
Sweep = namedtuple("Sweep", "readings lost_commands decoded_frames damaged_frames")


# Each cause's words, with the ways in which it turns a command into what this bit reads.
def wiring_faults(bit):
    others = [other for other in BITS if other != bit]
    yield "is inverted", [lambda code: ~code >> bit & 1]
    for other in others:
        yield f"follows {NAMES[other]}", [lambda code, other=other: code >> other & 1]
    for other in others:
        yield f"is shorted to {NAMES[other]}", [
            lambda code, other=other: code >> bit & code >> other & 1,
            lambda code, other=other: (code >> bit | code >> other) & 1,
        ]


# Returns each defect's element and bit, and a function from a command to what that bit reads.
def choose_defects(rng):
    def some_elements():
        return [0, ELEMENTS - 1] + rng.sample(range(1, ELEMENTS - 1), 500)

    defects = []
    for element in some_elements():
        bit, stuck_at = rng.choice(BITS), rng.randrange(2)
        defects.append((element, bit, lambda _, value=stuck_at: value))
    for element in some_elements():
        bit = rng.choice(BITS)
        _, ways = rng.choice(list(wiring_faults(bit)))
        defects.append((element, bit, rng.choice(ways)))
    return defects


def read_back(commands, defects):
    reads = list(commands)
    for element, bit, way in defects:
        reads[element] = reads[element] & ~(1 << bit) | way(commands[element]) << bit
    return reads


# Returns the bytes of one pass over the steps, and its numbers of good and damaged frames.
def one_pass(rng, reads):
    stream, good, damaged = bytearray(), 0, 0
    for step in STEPS:
        first = 0
        while first < ELEMENTS:
            form = rng.choice(FORMATS)
            size = rng.choice([1, form.most_records, rng.randint(1, form.most_records)])
            codes = reads[step][first:first + size]
            stream += frame(form, step, first, codes) + b"\xeb\x00" * rng.randrange(3)
            good += 1
            if rng.randrange(20) == 0:
                # Were this copy decoded, it would clear every stuck bit in it.
                inverse = frame(form, step, first, [code ^ (CODES - 1) for code in codes])
                stream += inverse[:-1] + bytes([inverse[-1] ^ 1])
                damaged += 1
            first += len(codes)
    return stream, good, damaged


# Yields the step, element and code of readings that have a flipped bit under a good check byte.
# Some elements get two such bits.
def flipped_readings(rng, reads):
    noisy = rng.sample(range(ELEMENTS), 300)
    for element in noisy + noisy[:100]:
        bit = rng.choice(BITS)
        for step in rng.sample(STEPS, rng.randint(1, TOLERANCE + 1)):
            yield step, element, reads[step][element] ^ 1 << bit


def write_log(commands):
    with open("log", "w") as log:
        for step, codes in commands.items():
            for element, code in enumerate(codes):
                phase, attenuator = phase_and_attenuator(code)
                log.write(f"{step} {element} {phase} {attenuator}\n")


# Writes the files "log" and "capture", and returns what's in them.
def write_sweep(rng):
    commands = {step: [rng.randrange(CODES) for _ in range(ELEMENTS)] for step in STEPS}

    # The lost step repeats one of each element's other commands, or else has a new one.
    lost_commands = [rng.choice([*own, rng.randrange(CODES)]) for own in zip(*commands.values())]
    write_log({**commands, LOST_STEP: lost_commands})

    defects = choose_defects(rng)
    reads = {step: read_back(commands[step], defects) for step in STEPS}
    stream, good, damaged = one_pass(rng, reads)
    readings = [
        [Reading(step, commands[step][element], reads[step][element], REPEATS) for step in STEPS]
        for element in range(ELEMENTS)
    ]

    flipped_frames = []
    for step, element, read in flipped_readings(rng, reads):
        flipped_frames.append(frame(rng.choice(FORMATS), step, element, [read]))
        readings[element].append(Reading(step, commands[step][element], read, times=1))

    with open("capture", "wb") as capture:
        capture.writelines([stream] * REPEATS + flipped_frames)
    return Sweep(readings, lost_commands, good * REPEATS + len(flipped_frames), damaged * REPEATS)


# The expected report. In these functions, `compared` is one element's readings after the warm-up.

def frame_count(readings):
    return sum(reading.times for reading in readings)


def values_read(readings, bit):
    return {reading.read >> bit & 1 for reading in readings}


def wrong_readings(compared, bit):
    return [reading for reading in compared if (reading.command ^ reading.read) >> bit & 1]


def fitting_faults(compared, bit):
    def fits(way):
        return all(way(reading.command) == reading.read >> bit & 1 for reading in compared)

    if len(values_read(compared, bit)) < 2:
        return []
    return [words for words, ways in wiring_faults(bit) if any(map(fits, ways))]


def is_mostly_right(compared, bit, value):
    asked = [reading for reading in compared if reading.command >> bit & 1 == value]
    wrong = frame_count(wrong_readings(asked, bit))
    return frame_count(asked) - wrong > wrong


def could_be_noise(compared, bit):
    return (
        frame_count(wrong_readings(compared, bit)) <= TOLERANCE
        and not fitting_faults(compared, bit)
        and is_mostly_right(compared, bit, 0)
        and is_mostly_right(compared, bit, 1)
    )


# Sorts the bits that were ever wrong into the stuck, the faulty and the tolerated.
def judge_bits(with_warm_up, compared):
    wrong_bits = [bit for bit in BITS if wrong_readings(compared, bit)]
    stuck = [bit for bit in wrong_bits if len(values_read(with_warm_up, bit)) == 1]
    not_stuck = [bit for bit in wrong_bits if bit not in stuck]
    noisy = [bit for bit in not_stuck if could_be_noise(compared, bit)]
    noise = sum(frame_count(wrong_readings(compared, bit)) for bit in noisy)
    tolerated = noisy if noise <= TOLERANCE else []
    return stuck, [bit for bit in not_stuck if bit not in tolerated], tolerated


def could_hide_short(compared, lost_command):
    return any(
        not any(reading.command >> one & 1 > reading.command >> zero & 1 for reading in compared)
        for one, zero in itertools.permutations(BITS, 2)
        if lost_command >> one & 1 > lost_command >> zero & 1
    )


def cause(compared, bit):
    fitting = fitting_faults(compared, bit)
    if len(fitting) > 3:
        return f"fits {len(fitting)} wiring faults"
    if fitting:
        return " or ".join(fitting)
    wrong_values = values_read(wrong_readings(compared, bit), bit)
    return f"sometimes sticks at {min(wrong_values)}" if len(wrong_values) == 1 else "is erratic"


def stuck_line(element, compared, bit):
    [value] = values_read(compared, bit)
    showing = frame_count(wrong_readings(compared, bit))
    evidence = f"frames that show it: {showing} of {frame_count(compared)}"
    return f"element {element}: {NAMES[bit]} is stuck at {value} ({evidence})"


def faulty_line(element, compared, bit):
    wrong = frame_count(wrong_readings(compared, bit))
    evidence = f"wrong in {wrong} of {frame_count(compared)} compared frames"
    return f"element {element}: {NAMES[bit]} {cause(compared, bit)} ({evidence})"


def readings_line(sweep, warm_up):
    readings = [reading for own in sweep.readings for reading in own]
    compared = [reading for reading in readings if reading.step >= warm_up]
    matching = frame_count(reading for reading in compared if reading.read == reading.command)
    different = frame_count(compared) - matching
    in_warm_up = frame_count(readings) - frame_count(compared)
    line = f"readings: {matching} as commanded, {different} different, 0 with no command"
    return f"{line}, {in_warm_up} in the warm-up" if warm_up > 0 else line


def element_list(elements):
    neighbors = itertools.groupby(enumerate(elements), lambda pair: pair[1] - pair[0])
    runs = [[element for _, element in run] for _, run in neighbors]
    return ", ".join(f"{run[0]}-{run[-1]}" if len(run) > 1 else f"{run[0]}" for run in runs)


def expected_report(sweep, warm_up):
    stuck_lines, faulty_lines, tolerated_elements, hiding_elements = [], [], [], []
    untested_elements = {bit: [] for bit in BITS}
    for element, with_warm_up in enumerate(sweep.readings):
        compared = [reading for reading in with_warm_up if reading.step >= warm_up]
        stuck, faulty, tolerated = judge_bits(with_warm_up, compared)
        stuck_lines += [stuck_line(element, compared, bit) for bit in stuck]
        faulty_lines += [faulty_line(element, compared, bit) for bit in faulty]
        tolerated_elements += [element] * len(tolerated)
        if could_hide_short(compared, sweep.lost_commands[element]):
            hiding_elements.append(element)
        for bit in BITS:
            if len(values_read(compared, bit)) == 1 and bit not in stuck:
                untested_elements[bit].append(element)

    return [
        f"frames in capture: {sweep.decoded_frames} decoded, "
        f"{sweep.damaged_frames} with a bad check byte, 0 malformed, 0 cut short",
        readings_line(sweep, warm_up),
        f"lost frames could hide a short in elements: {element_list(hiding_elements)}",
        # In so few random steps, each bit stays put in thousands of elements.
        *(
            f"{NAMES[bit]} is untested in elements: {element_list(elements)}"
            for bit, elements in untested_elements.items()
        ),
        f"stuck bits: {len(stuck_lines)}",
        *stuck_lines,
        f"faulty bits: {len(faulty_lines)}",
        *faulty_lines,
        f"tolerated bits: {len(tolerated_elements)}, "
        f"in elements: {element_list(sorted(set(tolerated_elements)))}",
    ]


# The test

def run_program(warm_up):
    options = ["--tolerate", str(TOLERANCE), "--warm-up", str(warm_up)]
    command = [os.environ["PROGRAM"], *options, "log", "capture"]
    return subprocess.run(command, capture_output=True, text=True)


def main():
    sweep = write_sweep(random.Random(1))
    for warm_up in [0, 2]:
        run = run_program(warm_up)
        assert (run.returncode, run.stderr) == (1, ""), (run.returncode, run.stderr)
        assert run.stdout.splitlines() == expected_report(sweep, warm_up), run.stdout[:2000]


main()
