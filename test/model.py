"""A plain model of the method, written from README.md. A well is a pair of its row and column."""
from statistics import mean, median, stdev

CORRECTIONS = [["uncorrected", "column_only"], ["row_only", "both"]]


def polish(scores):
    """Returns the bias of the rows and of the columns that have three samples or more."""
    lines = [{}, {}]
    for well in scores:
        for axis in (0, 1):
            lines[axis].setdefault(well[axis], []).append(well)
    effects = [{key: 0 for key, wells in axis.items() if len(wells) >= 3} for axis in lines]
    level = median(scores.values()) if scores else 0

    def residual(well):
        return scores[well] - level - effects[0].get(well[0], 0) - effects[1].get(well[1], 0)

    for _ in range(100):
        largest = 0
        for axis in (0, 1):
            for key in effects[axis]:
                step = median(map(residual, lines[axis][key]))
                effects[axis][key] += step
                largest = max(largest, abs(step))
        if largest < 0.0001:
            break

    def short_effect(wells):
        """A short line is made up to three samples with the plate's level, whose residual is 0."""
        return median([residual(well) for well in wells] + [0] * (3 - len(wells)))

    def centered(axis):
        """Returns how far each long line stands above the median of all the lines."""
        long = list(effects[axis].values())
        short = [short_effect(wells) for wells in lines[axis].values() if len(wells) < 3]

        # The median line stays within the range of the long lines and the plate's level.
        lowest, highest = min(long + [0]), max(long + [0])
        typical = max(lowest, min(median(long + short), highest))
        return {key: effect - typical for key, effect in effects[axis].items()}

    return [centered(axis) if effects[axis] else {} for axis in (0, 1)]


def assess(layout, usable, criteria, given_bias):
    """Returns the reason for rejecting the plate, its Z', each well's scores, and the bias removed.

    A well has its score, the name of its correction, and its uncorrected score. The plate is
    polished if `given_bias` is None.
    """
    low, high = ([usable[well] for well in usable if layout[well] == kind] for kind in "NF")
    z_prime = None
    if min(len(low), len(high)) >= 2:
        z_prime = 1 - 3 * (stdev(low) + stdev(high)) / abs(mean(high) - mean(low))
    if min(len(low), len(high)) < criteria["min_controls"]:
        reason = "too_few_controls"
    elif z_prime < criteria["min_z_prime"]:
        reason = "poor_separation"
    elif (mean(high) > mean(low)) != (criteria["full_effect"] == "higher"):
        reason = "reversed_controls"
    else:
        reason = "none"
    if not low or not high:
        return reason, z_prime, {}, None

    zero, full = median(low), median(high)
    percent = {well: 100 * (value - zero) / (full - zero) for well, value in usable.items()}
    samples = {well: percent[well] for well in usable if layout[well] == "S"}
    rows, columns = polish(samples) if given_bias is None else given_bias
    scores = {well: (percent[well], "uncorrected", percent[well]) for well in usable}
    for row, column in samples:
        score = samples[row, column] - rows.get(row, 0) - columns.get(column, 0)
        scores[row, column] = score, CORRECTIONS[row in rows][column in columns], samples[row, column]
    return reason, z_prime, scores, (rows, columns)
