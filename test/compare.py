#!/usr/bin/env python3
"""Compares the built server with the plain model in model.py, on made-up screens."""
import random
import socket
from collections import Counter, namedtuple
from dataclasses import dataclass

import model
from server import PORT, running_server

ROWS = [a + b for a in ["", "A", "B"] for b in "ABCDEFGHIJKLMNOPQRSTUVWXYZ"]
ROLES = {"S": "sample", "N": "no_effect", "F": "full_effect", "X": "unused"}

# `window` is how far full effect reads from no effect.
Terms = namedtuple("Terms", "layout window criteria")

# The word after BIAS, the bias that the model is given, and how a PLATE line then ends.
Choice = namedtuple("Choice", "word given_bias ending")
OWN = Choice("own", None, "")
NONE = Choice("none", ({}, {}), " bias=none")

# A checked plate's reason for rejection, its count of each status, and the bias that it lost.
Outcome = namedtuple("Outcome", "reason statuses bias")


@dataclass
class Plate:
    terms: Terms
    readings: dict
    excluded: set
    amendments: int = 0


def make_layout(rng, rows, columns):
    """Controls are in the outer columns, or else scattered."""
    letters = []
    for _ in range(rows):
        letters += ["N"] + rng.choices("SX", [19, 1], k=columns - 2) + ["F"]
    if rng.random() < 0.3:
        rng.shuffle(letters)
    return {divmod(index, columns): letter for index, letter in enumerate(letters)}


def make_readings(rng, layout, window):
    noise = rng.choice([0.01, 0.03, 0.12])
    gaps = rng.choice([0, 0.05, 0.5])
    row_bias = [rng.gauss(0, noise) for _ in range(64)]
    column_bias = [rng.gauss(0, noise) for _ in range(96)]
    readings = {}
    for (row, column), letter in layout.items():
        effect = {"N": 0, "F": 1}.get(letter, rng.random() if rng.random() < 0.1 else 0)
        effect += row_bias[row] + column_bias[column] + rng.gauss(0, noise)
        if rng.random() >= gaps:
            readings[row, column] = window * (3 + effect)
    return readings


def make_terms(rng, rows, columns):
    layout = make_layout(rng, rows, columns)
    window = rng.choice([1, -1]) * 10 ** rng.uniform(-9, 9)
    criteria = {
        "full_effect": "higher" if (window > 0) == (rng.random() < 0.9) else "lower",
        "min_controls": rng.choice([2, 3, 3, 8]),
        "min_z_prime": rng.choice([0, 0.4, 0.4, 0.8]),
        "min_score": rng.choice([-1.5, 0, 50, 50, 90]),
    }
    return Terms(layout, window, criteria)


def make_plate(rng, terms):
    """Some of the excluded wells have absurd readings, which would show if they were used."""
    readings = make_readings(rng, terms.layout, terms.window)
    excluded = {well for well in terms.layout if rng.random() < 0.04}
    readings.update({well: 1e25 for well in excluded if rng.random() < 0.5})
    return Plate(terms, readings, excluded)


def name(well):
    return f"{ROWS[well[0]]}{well[1] + 1}"


def read_lines(rng, layout, readings):
    """Cuts each row into runs of wells. A missing well is sent as NA, or else never sent."""
    lines, next_well = [], None
    cuts = rng.choice([0, 0.3, 1])
    for well in layout:
        if well not in readings and rng.random() < 0.5:
            continue
        if well != next_well or rng.random() < cuts:
            lines.append(f"READ {name(well)}")
        lines[-1] += f" {readings.get(well, 'NA')}"
        next_well = well[0], well[1] + 1
    return lines


def exclude_lines(rng, excluded):
    """Names the wells several to a line, and some of them twice."""
    names = [name(well) for well in sorted(excluded) for _ in range(rng.choice([1, 1, 2]))]
    rng.shuffle(names)
    width = rng.choice([1, 2, 50])
    return [f"EXCLUDE {' '.join(names[at : at + width])}" for at in range(0, len(names), width)]


def send(stream, lines):
    stream.write("".join(f"{line}\n" for line in lines))
    stream.flush()


def send_plate(stream, rng, plate, command):
    """Agrees on the plate's terms and sends it, in any order. Its report is left to be read."""
    layout, _, criteria = plate.terms
    body = read_lines(rng, layout, plate.readings) + exclude_lines(rng, plate.excluded)
    rng.shuffle(body)

    rows, columns = (last + 1 for last in max(layout))
    words = ["".join(layout[row, column] for column in range(columns)) for row in range(rows)]
    settings = rng.sample([f"{key}={value}" for key, value in criteria.items()], 4)
    head = [f"LAYOUT {' '.join(words)}", f"CRITERIA {' '.join(settings)}", f"{command} p"]
    send(stream, head + body + ["END"])
    assert stream.readline().startswith("OK rows=") and stream.readline() == "OK\n"


def send_amendment(stream, rng, plate):
    """Leaves out a few wells, on the server and in `plate`. The report is left to be read."""
    wells = rng.choices(list(plate.terms.layout), k=rng.choice([1, 2, 5]))
    send(stream, [f"AMEND {' '.join(map(name, wells))}"])
    plate.excluded.update(wells)
    plate.amendments += 1


def check_report(stream, plate, choice):
    """Reads a report, compares it with the model's, and returns its outcome."""
    layout, _, criteria = plate.terms
    readings, excluded = plate.readings, plate.excluded
    ending = choice.ending + (f" amended={plate.amendments}" if plate.amendments else "")
    usable = {w: v for w, v in readings.items() if w not in excluded and layout[w] != "X"}
    reason, z_prime, scores, bias = model.assess(layout, usable, criteria, choice.given_bias)
    first_line = stream.readline()
    assert first_line.endswith(f"{ending}\n"), first_line
    _, _, verdict, *fields = first_line.removesuffix(f"{ending}\n").split()
    header = dict(field.split("=") for field in fields)
    assert (verdict, header["reason"]) == ("accepted" if reason == "none" else "rejected", reason)
    assert header["z_prime"] == "NA" if z_prime is None else abs(float(header["z_prime"]) - z_prime) < 1e-9

    statuses = Counter()
    for well, letter in layout.items():
        _, position, role, reading, score, correction, status = line = stream.readline().split()
        assert (position, role) == (name(well), ROLES[letter]), line
        assert (None if reading == "NA" else float(reading)) == readings.get(well), line
        if well in scores:
            assert abs(float(score) - scores[well][0]) < 0.00501, (line, scores[well])
            assert correction == scores[well][1], line
        else:
            assert score == correction == "NA", line
        if well not in usable:
            expected = "excluded" if well in excluded or letter == "X" else "missing"
        elif letter != "S":
            expected = "control"
        elif reason != "none":
            expected = "unreliable"
        elif float(score) < criteria["min_score"]:
            expected = "inactive"
        elif round(scores[well][2], 2) < criteria["min_score"]:
            expected = "doubtful"
        else:
            expected = "promising"
        assert status == expected, line
        statuses[status] += 1
    assert stream.readline() == "END p\n"
    assert list(header)[-3:] == ["wells", "promising", "doubtful"]
    assert (int(header["wells"]), int(header["promising"])) == (len(layout), statuses["promising"])
    assert int(header["doubtful"]) == statuses["doubtful"]
    return Outcome(reason, statuses, bias)


def check_and_amend(stream, rng, plate, choice, amendments):
    """Checks a sent plate's report, and again after each amendment. Returns the last outcome."""
    outcome = check_report(stream, plate, choice)
    for _ in range(amendments):
        send_amendment(stream, rng, plate)
        outcome = check_report(stream, plate, choice)
    return outcome


def check_lone_plate(stream, rng, rows, columns):
    """Sends a plate on new terms, while the choice is still `own`. Returns its outcome."""
    plate = make_plate(rng, make_terms(rng, rows, columns))
    send_plate(stream, rng, plate, "PLATE")
    return check_report(stream, plate, OWN)


def check_choices(stream, rng, rows, columns, amendments=0):
    """Sends a reference, and a plate under each choice. Returns whether the reference was used."""
    terms = make_terms(rng, rows, columns)
    reference = make_plate(rng, terms)
    send_plate(stream, rng, reference, "REFERENCE")
    outcome = check_and_amend(stream, rng, reference, OWN, amendments)

    choices = [OWN, NONE]
    is_kept = outcome.reason == "none" and any(outcome.bias)
    if is_kept:
        choices.append(Choice("reference", outcome.bias, " bias=reference reference=p"))

    for choice in rng.sample(choices, len(choices)):
        send(stream, [f"BIAS {choice.word}"])
        assert stream.readline() == "OK\n"

        # None of these changes discards the reference.
        later_terms = Terms(
            make_layout(rng, rows, columns),
            terms.window * rng.uniform(0.1, 10),
            terms.criteria | {"min_score": rng.choice([0, 50])},
        )
        plate = make_plate(rng, later_terms)
        send_plate(stream, rng, plate, "PLATE")
        check_and_amend(stream, rng, plate, choice, amendments)
    return is_kept


def main():
    with running_server():
        stream = socket.create_connection(("127.0.0.1", PORT), timeout=60).makefile("rw")
        shapes = [(2, 3), (4, 6), (8, 12), (16, 24)] * 100 + [(32, 48), (64, 96)] * 4
        rng = random.Random(1)
        outcomes = [check_lone_plate(stream, rng, *shape) for shape in shapes]
        reasons = {outcome.reason for outcome in outcomes}
        assert len(reasons) == 4, f"some verdict was never tried: {reasons}"
        statuses = {status for outcome in outcomes for status in outcome.statuses}
        assert len(statuses) == 7, f"some status was never tried: {statuses}"

        shapes = [(2, 3), (4, 6), (8, 12), (16, 24)] * 40 + [(64, 96)] * 3
        used = sum(check_choices(stream, rng, *shape) for shape in shapes)
        assert used >= 40, f"only {used} references were kept"

        used = sum(check_choices(stream, rng, *shape, amendments=2) for shape in shapes)
        assert used >= 40, f"only {used} amended references were kept"


main()
