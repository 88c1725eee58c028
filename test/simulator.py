"""Writes surveys of simulated bridges whose true influence lines are known."""
import json
import math
import os
import random
from itertools import accumulate

VAN = {"axle_loads_kn": [45, 80], "axle_spacings_m": [4.2]}
TIPPER = {"axle_loads_kn": [65, 95, 95], "axle_spacings_m": [3.8, 1.35]}


def low_loader(trailer_axles):
    """A tractor with three axles, and a trailer with this many."""
    return {
        "axle_loads_kn": [70, 110, 110] + [120] * trailer_axles,
        "axle_spacings_m": [3.6, 1.4, 6] + [1.5] * (trailer_axles - 1),
    }


def simple_span(length):
    """The line for a gauge at midspan, which reads 0.6 microstrain per kN there."""
    return lambda x: 0.6 * max(0, 1 - abs(2 * x / length - 1))


def two_spans(length):
    """The line for a gauge in the middle of the first of two continuous spans."""
    def line(x):
        if not 0 < x < length:
            return 0
        u = 2 * min(x, length - x) / length
        free = min(u, 1 - u) / 2 if x < length / 2 else 0
        return 3 * (free - u * (1 - u * u) / 8)
    return line


def shear(length, gauge):
    """The line for a shear gauge on a simple span, which jumps as an axle passes over it."""
    return lambda x: 0.6 * ((x >= gauge) - x / length) if 0 < x < length else 0


def off_center(length, gauge):
    """The line for a gauge that's `gauge` meters into a simple span."""
    return lambda x: 0.6 * max(0, min(x / gauge, (length - x) / (length - gauge)))


def spiked(length, width, height):
    """The line for a midspan gauge that also feels a wheel within `width` meters of it."""
    return lambda x: simple_span(length)(x) + height * max(0, 1 - abs(x - length / 2) / width)


def axle_spots(vehicle, length, travel, from_b):
    gone = [travel - offset for offset in accumulate([0] + vehicle["axle_spacings_m"])]
    return [length - each for each in gone] if from_b else gone


def strain(line, length, vehicle, travel, from_b):
    spots = axle_spots(vehicle, length, travel, from_b)
    return sum(load * line(spot) for load, spot in zip(vehicle["axle_loads_kn"], spots))


def true_envelope(line, length, vehicle, travels=None):
    """The least and greatest strains in either direction, with the front axle at these travels.

    By default they're 0.05 m apart, which takes in the corners of the lines above. Each is nudged
    both ways, to put an axle on each side of a shear gauge.
    """
    if travels is None:
        steps = int(20 * (length + sum(vehicle["axle_spacings_m"])))
        travels = (step / 20 + nudge for step in range(steps) for nudge in (-1e-9, 1e-9))
    strains = [strain(line, length, vehicle, travel, from_b) for travel in travels for from_b in (False, True)]
    return min(strains), max(strains)


def true_peak(line, length, vehicle, travels=None):
    """The strain of greatest magnitude."""
    return max(true_envelope(line, length, vehicle, travels), key=abs)


def write_recording(path, line, length, truck, speed, from_b, rate):
    """Records a crossing with a changing speed, a drifting zero, noise and a vibrating deck."""
    rng = random.Random(os.path.basename(path))
    acceleration = rng.uniform(-0.05, 0.05) * speed * speed / length
    zero, phase = rng.uniform(-40, 40), rng.uniform(0, math.tau)
    with open(path, "w") as out:
        out.write("time_s,strain_ue,detector_a,detector_b\n")
        index, travel = 0, 0
        while travel < length + sum(truck["axle_spacings_m"]) + 3:
            time = index / rate
            travel = -3 + time * (speed + acceleration * time / 2)
            static = strain(line, length, truck, travel, from_b)
            vibration = 0.02 * static * math.sin(math.tau * 6 * time + phase)
            reading = static + vibration + zero + 0.3 * time + rng.gauss(0, 0.8)
            axles = list(zip(truck["axle_loads_kn"], axle_spots(truck, length, travel, from_b)))
            a, b = (
                sum(load * math.exp(-((spot - end) / 0.3) ** 2) for load, spot in axles)
                + rng.gauss(0, 1)
                for end in (0, length)
            )
            out.write(f"{time:.4f},{reading:.1f},{a:.0f},{b:.0f}\n")
            index += 1


def write_clean_recording(path, line, length, truck, speed, from_b, rate):
    """Records a crossing at a steady speed, with perfect instruments."""
    with open(path, "w") as out:
        out.write("time_s,strain_ue,detector_a,detector_b\n")
        for index in range(int((length + sum(truck["axle_spacings_m"]) + 6) / speed * rate)):
            travel = -3 + speed * index / rate
            spots = axle_spots(truck, length, travel, from_b)
            a, b = (sum(math.exp(-((spot - end) / 0.3) ** 2) for spot in spots) for end in (0, length))
            reading = strain(line, length, truck, travel, from_b)
            out.write(f"{index / rate:.4f},{reading:.4f},{a:.5f},{b:.5f}\n")


def write_survey(folder, line, length, drives, rate=100, record=write_recording):
    """Each drive is the declared truck's name, the real truck, its speed and if it came from B."""
    os.makedirs(folder, exist_ok=True)
    crossings = []
    for number, (declared, truck, speed, from_b) in enumerate(drives, 1):
        name = f"run{number}.csv"
        record(f"{folder}/{name}", line, length, truck, speed, from_b, rate)
        crossings.append({"file": name, "truck": declared})
    plan = {"length_m": length, "trucks": {"van": VAN, "tipper": TIPPER}, "crossings": crossings}
    with open(f"{folder}/survey.json", "w") as out:
        json.dump(plan, out)


def write_girders(folder, lanes, limits, length, drives, rate=100):
    """`lanes[lane][gauge]` is a true line, and `limits[gauge]` a pair. Each lane gets all the drives."""
    os.makedirs(folder, exist_ok=True)
    crossings = []
    for lane, lines in lanes.items():
        for number, (declared, truck, speed, from_b) in enumerate(drives, 1):
            name = f"{lane}{number}.csv"
            tables = []
            for gauge in limits:  # The file's name decides the motion, so the gauges share it.
                write_recording(f"{folder}/{name}", lines[gauge], length, truck, speed, from_b, rate)
                with open(f"{folder}/{name}") as written:
                    tables.append([row.split(",") for row in written][1:])
            with open(f"{folder}/{name}", "w") as out:
                out.write(",".join(["time_s", *limits, "detector_a", "detector_b\n"]))
                for rows in zip(*tables):
                    out.write(",".join([rows[0][0], *(row[1] for row in rows), *rows[0][2:]]))
            crossings.append({"file": name, "truck": declared, "lane": lane})
    plan = {
        "length_m": length,
        "gauges": [{"column": gauge, "limits_ue": pair} for gauge, pair in limits.items()],
        "trucks": {"van": VAN, "tipper": TIPPER},
        "crossings": crossings,
    }
    with open(f"{folder}/survey.json", "w") as out:
        json.dump(plan, out)
