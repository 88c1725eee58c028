"""Writes surveys of simulated bridges whose true influence lines are known."""
import json
import math
import os
import random
from itertools import accumulate

VAN = {"axle_loads_kn": [45, 80], "axle_spacings_m": [4.2]}
TIPPER = {"axle_loads_kn": [65, 95, 95], "axle_spacings_m": [3.8, 1.35]}


def low_loader(trailer_axles):
    """A tractor with three axles, and a trailer with this many."""
    return {
        "axle_loads_kn": [70, 110, 110] + [120] * trailer_axles,
        "axle_spacings_m": [3.6, 1.4, 6] + [1.5] * (trailer_axles - 1),
    }


def simple_span(length):
    """The line for a gauge at midspan, which reads 0.6 microstrain per kN there."""
    return lambda x: 0.6 * max(0, 1 - abs(2 * x / length - 1))


def two_spans(length):
    """The line for a gauge in the middle of the first of two continuous spans."""
    def line(x):
        if not 0 < x < length:
            return 0
        u = 2 * min(x, length - x) / length
        free = min(u, 1 - u) / 2 if x < length / 2 else 0
        return 3 * (free - u * (1 - u * u) / 8)
    return line


def shear(length, gauge):
    """The line for a shear gauge on a simple span, which jumps as an axle passes over it."""
    return lambda x: 0.6 * ((x >= gauge) - x / length) if 0 < x < length else 0


def off_center(length, gauge):
    """The line for a gauge that's `gauge` meters into a simple span."""
    return lambda x: 0.6 * max(0, min(x / gauge, (length - x) / (length - gauge)))


def spiked(length, width, height):
    """The line for a midspan gauge that also feels a wheel within `width` meters of it."""
    return lambda x: simple_span(length)(x) + height * max(0, 1 - abs(x - length / 2) / width)


def axle_spots(vehicle, length, travel, from_b):
    gone = [travel - offset for offset in accumulate([0] + vehicle["axle_spacings_m"])]
    return [length - each for each in gone] if from_b else gone


def strain(line, length, vehicle, travel, from_b):
    spots = axle_spots(vehicle, length, travel, from_b)
    return sum(load * line(spot) for load, spot in zip(vehicle["axle_loads_kn"], spots))


def true_envelope(line, length, vehicle, travels=None):
    """The least and greatest strains in either direction, with the front axle at these travels.

    By default they're 0.05 m apart, which takes in the corners of the lines above. Each is nudged
    both ways, to put an axle on each side of a shear gauge.
    """
    if travels is None:
        steps = int(20 * (length + sum(vehicle["axle_spacings_m"])))
        travels = (step / 20 + nudge for step in range(steps) for nudge in (-1e-9, 1e-9))
    strains = [strain(line, length, vehicle, travel, from_b) for travel in travels for from_b in (False, True)]
    return min(strains), max(strains)


def true_peak(line, length, vehicle, travels=None):
    """The strain of greatest magnitude."""
    return max(true_envelope(line, length, vehicle, travels), key=abs)


def noisy_rows(name, lines, length, truck, speed, from_b, rate):
    """Records a crossing with a changing speed, a drifting zero, noise and a vibrating deck.

    Each row is its cells: the time, a strain for each line, and the two detectors. The file's name
    is the seed, and the gauges share their faults.
    """
    rng = random.Random(name)
    acceleration = rng.uniform(-0.05, 0.05) * speed * speed / length
    zero, phase = rng.uniform(-40, 40), rng.uniform(0, math.tau)
    index, travel = 0, 0
    while travel < length + sum(truck["axle_spacings_m"]) + 3:
        time = index / rate
        travel = -3 + time * (speed + acceleration * time / 2)
        vibration, noise = 0.02 * math.sin(math.tau * 6 * time + phase), rng.gauss(0, 0.8)
        statics = (strain(line, length, truck, travel, from_b) for line in lines)
        readings = (static + vibration * static + zero + 0.3 * time + noise for static in statics)
        axles = list(zip(truck["axle_loads_kn"], axle_spots(truck, length, travel, from_b)))
        a, b = (
            sum(load * math.exp(-((spot - end) / 0.3) ** 2) for load, spot in axles) + rng.gauss(0, 1)
            for end in (0, length)
        )
        yield f"{time:.4f}", *(f"{reading:.1f}" for reading in readings), f"{a:.0f}", f"{b:.0f}"
        index += 1


def clean_rows(_name, lines, length, truck, speed, from_b, rate):
    """Records a crossing at a steady speed, with perfect instruments."""
    for index in range(int((length + sum(truck["axle_spacings_m"]) + 6) / speed * rate)):
        travel = -3 + speed * index / rate
        spots = axle_spots(truck, length, travel, from_b)
        a, b = (sum(math.exp(-((spot - end) / 0.3) ** 2) for spot in spots) for end in (0, length))
        readings = (strain(line, length, truck, travel, from_b) for line in lines)
        yield f"{index / rate:.4f}", *(f"{reading:.4f}" for reading in readings), f"{a:.5f}", f"{b:.5f}"


def write_girders(folder, lanes, limits, length, drives, rate=100, record=noisy_rows):
    """Writes a survey in which each lane gets all the drives.

    `lanes[lane][gauge]` is a true line, and `limits[gauge]` a pair. A lane of None has no name, and
    with no limits, the survey lists no gauges. Each drive is the declared truck's name, the real
    truck, its speed and whether it came from B.
    """
    os.makedirs(folder, exist_ok=True)
    plan = {"length_m": length, "trucks": {"van": VAN, "tipper": TIPPER}, "crossings": []}
    if limits:
        plan["gauges"] = [{"column": gauge, "limits_ue": pair} for gauge, pair in limits.items()]
    for lane, lines in lanes.items():
        for number, (declared, *drive) in enumerate(drives, 1):
            name = f"{lane or 'run'}{number}.csv"
            with open(f"{folder}/{name}", "w") as out:
                out.write(f"time_s,{','.join(limits or lines)},detector_a,detector_b\n")
                out.writelines(",".join(row) + "\n" for row in record(name, lines.values(), length, *drive, rate))
            plan["crossings"].append({"file": name, "truck": declared, **({"lane": lane} if lane else {})})
    with open(f"{folder}/survey.json", "w") as out:
        json.dump(plan, out)


def write_survey(folder, line, length, drives, rate=100, record=noisy_rows):
    """Writes a survey that names no gauges or lanes."""
    write_girders(folder, {None: {"strain_ue": line}}, None, length, drives, rate, record)
