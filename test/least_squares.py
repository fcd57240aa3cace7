"""The fit in exact fractions, which the scripts check the program against."""


def exact_fit(log):
    """The coefficients of the powers of (T - 25), for a list of (temperature, deviation, repeats)."""
    rows = [
        [sum(n * (t - 25) ** (j + k) for t, _, n in log) for k in range(4)]
        + [sum(n * (t - 25) ** j * ppm for t, ppm, n in log)]
        for j in range(4)
    ]
    for k in range(4):
        rows[k] = [x / rows[k][k] for x in rows[k]]
        for j in set(range(4)) - {k}:
            rows[j] = [x - rows[j][k] * y for x, y in zip(rows[j], rows[k])]
    return [row[4] for row in rows]


def height(a, t):
    return sum(a[k] * (t - 25) ** k for k in range(4))
