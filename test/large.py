#!/usr/bin/env python3
"""Runs the built program on large made-up batches, and checks each cleared coat for itself."""
import os
import random
import re
import subprocess
import time

MEASUREMENTS = ["chest", "sleeve", "back"]
TOLERANCE, CHART_GAP = 10, 60


def charted(size, layer):
    shell = [1100 + 50 * size, 640 + 10 * size, 800 + 5 * size]
    return shell if layer == "shell" else [length - CHART_GAP for length in shell]


def write(name, header, rows):
    with open(name, "w") as file:
        file.writelines(",".join(map(str, row)) + "\n" for row in [header, *rows])


def written(changes):
    return "; ".join(
        f"{name} {shell:+}" if shell == liner else f"shell {name} {shell:+}; liner {name} {liner:+}"
        for name, shell, liner in zip(MEASUREMENTS, changes["shell"], changes["liner"])
        if name != "chest")


def run(title, count, sizes, fabrics, alterations, noise, mislabeled, omitted, traded=0,
        sewn=None, slack=15, rework=None, apart=None):
    """Returns the summary's lines. `mislabeled`, `omitted` and `traded` are shares of the pieces.

    If `sewn` is given, only that many of the orders have pieces. A gap may differ from the chart's
    by `slack`. `rework` is how much any reading but the chest may be shortened, and lengthened.
    `apart` has amounts to add to just the liner's sleeve, and to just the shell's back.
    """
    rng = random.Random(1)
    min_gap, max_gap = CHART_GAP - slack, CHART_GAP + slack
    orders, pieces = {}, {}
    for number in range(count):
        size, fabric = rng.randrange(sizes), f"F{rng.randrange(fabrics)}"
        both = [0, rng.choice(alterations), rng.choice(alterations)]
        changes = {"shell": list(both), "liner": list(both)}
        if apart:
            changes["liner"][1] += rng.choice(apart)
            changes["shell"][2] += rng.choice(apart)
        orders[f"O{number}"] = (size, fabric, changes)
        if sewn is not None and number >= sewn:
            continue
        for layer in ["shell", "liner"]:
            made = [0, 0, 0] if rng.random() < omitted else changes[layer]
            readings = [a + b + rng.randint(-noise, noise) for a, b in zip(charted(size, layer), made)]
            pieces[f"{layer[0]}{number}"] = [layer, fabric, f"O{number}", *readings]

    mixed = [piece for piece in pieces.values() if rng.random() < mislabeled]
    for piece, label in zip(mixed, rng.sample([piece[2] for piece in mixed], len(mixed))):
        piece[2] = label

    trades = []
    for letter in "sl":
        names = [f"{letter}{number}" for number in rng.sample(range(count), int(count * traded))]
        trades += zip(names[::2], names[1::2])
    for one, other in trades:
        pieces[one][2], pieces[other][2] = pieces[other][2], pieces[one][2]

    write("allowances.csv", ["measurement", "under", "over", "min_gap", "max_gap"],
          [[name, TOLERANCE, TOLERANCE, min_gap, max_gap] for name in MEASUREMENTS])
    write("chart.csv", ["size", "layer", *MEASUREMENTS],
          [[size, layer, *charted(size, layer)] for size in range(sizes) for layer in ["shell", "liner"]])
    write("orders.csv", ["order", "size", "shell_fabric", "liner_fabric", "alterations"],
          [[name, size, fabric, fabric, written(changes)]
           for name, (size, fabric, changes) in orders.items()])
    write("inspection.csv", ["piece", "layer", "fabric", "label", *MEASUREMENTS],
          [[name, *piece] for name, piece in pieces.items()])

    options = []
    if rework:
        write("rework.csv", ["layer", "measurement", "shorten", "lengthen"],
              [[layer, name, *rework] for layer in ["shell", "liner"] for name in MEASUREMENTS[1:]])
        options = ["--rework", "rework.csv"]

    start = time.monotonic()
    done = subprocess.run(
        [os.environ["PROGRAM"], "orders.csv", "inspection.csv", "--chart", "chart.csv",
         "--allowances", "allowances.csv", *options], capture_output=True, text=True)
    assert (done.returncode, done.stderr) == (1, ""), done.stderr
    summary, *sections = done.stdout.split("\n\n")
    print(f"{title}, {time.monotonic() - start:.1f} s: {summary}", flush=True)

    shipped = set()
    for section in sections:
        if not section.startswith("READY TO SHIP"):
            continue
        for row in section.splitlines()[2:]:
            order, _, shell, liner = row.split()
            size, fabric, changes = orders[order]
            for layer, name in [("shell", shell), ("liner", liner)]:
                assert name not in shipped and pieces[name][:2] == [layer, fabric], row
                shipped.add(name)
                for reading, length, change in zip(pieces[name][3:], charted(size, layer),
                                                   changes[layer]):
                    assert abs(reading - length - change) <= TOLERANCE, row
            for outer, inner in zip(pieces[shell][3:], pieces[liner][3:]):
                assert min_gap <= outer - inner <= max_gap, row

    # If all was sewn right, a trade between unlike orders costs nothing to undo. So it's named, unless
    # one of its pieces is in another switch.
    if noise <= 7 and not mislabeled and not omitted:
        named = set(re.findall(r"looks switched with that of \w+ (\w+)", done.stdout))
        for one, other in trades:
            is_alike = orders[pieces[one][2]] == orders[pieces[other][2]]
            assert is_alike or one in named or other in named, (one, other)

    mended = set(re.findall(r"^  (\w+): (?:shell|liner) \w+, to fit", done.stdout, re.M))
    remade = set(re.findall(r"^  (\w+): new ", done.stdout, re.M))
    assert len(mended | remade) == count - len(shipped) // 2
    assert waiting_for_remake(summary.splitlines()) == len(remade)
    if rework:
        assert f" {len(mended - remade):,} waiting for rework" in summary
    return summary.splitlines()


def waiting_for_remake(summary):
    return int(re.search(r" (\S+) waiting for a remake$", summary[0])[1].replace(",", ""))


custom = [0, 0, 0, -50, -25, 25, 50]

# With this little noise every coat was sewn right, so all of them have to be found again.
summary = run("every label mixed up", 5000, 12, 4, custom, noise=7, mislabeled=1, omitted=0)
assert len(summary) == 1 and summary[0].endswith(" 0 waiting for a remake")

summary = run("one layer altered, every label mixed up", 5000, 12, 4, custom, noise=7, mislabeled=1,
              omitted=0, slack=40, apart=[0, -25, 25])
assert len(summary) == 1 and summary[0].endswith(" 0 waiting for a remake")

# Some of these orders' own gaps are right at a limit.
for suffix, rework in [("", None), (", with rework", (50, 10))]:
    run("a week with one layer altered" + suffix, 2000, 12, 3, custom, noise=10, mislabeled=0.03,
        omitted=0.02, slack=30, apart=[0, 0, -30, -15, 15, 30], rework=rework)

run("a day", 300, 12, 3, custom, noise=10, mislabeled=0.03, omitted=0.02)
run("a week", 2000, 12, 3, custom, noise=10, mislabeled=0.03, omitted=0.02)
run("a stock run", 300, 3, 1, [0], noise=10, mislabeled=0.03, omitted=0.02)
run("a quarter", 12000, 12, 4, custom, noise=10, mislabeled=0.03, omitted=0.02)
run("one size, mixed up", 1000, 1, 1, [0], noise=11, mislabeled=1, omitted=0)
run("a day's pieces and a long order book", 40000, 1, 1, [0], noise=10, mislabeled=0.03, omitted=0,
    sewn=50)

# A group of orders whose search can't tell that it has the most coats uses all of its effort, which
# is about a second's worth. These batches have dozens of groups, so none of them may.
for title, noise, slack in [("many stock sizes", 11, 10), ("many stock sizes, tight gaps", 10, 5)]:
    summary = run(title, 2000, 20, 4, [0], noise, mislabeled=0.03, omitted=0, slack=slack)
    assert "a better one may exist" not in summary[-1]

# Traded labels mustn't make the search stop early. In the last, many switches would cost something.
for title, sizes, fabrics, alterations, omitted in [
        ("traded labels", 12, 3, custom, 0),
        ("traded labels in a stock run", 3, 1, [0], 0),
        ("traded labels among faulty pieces", 3, 1, [0] * 9 + [50], 0.3)]:
    summary = run(title, 2000, sizes, fabrics, alterations, noise=7, mislabeled=0, omitted=omitted,
                  traded=0.3)
    assert len(summary) == 1

# Rework saves remakes. The last of these has one group of rivals, too large for an assignment's
# costs to weigh four counts.
for title, count, sizes, fabrics, alterations, noise, mislabeled in [
        ("a small week", 60, 12, 3, custom, 11, 0.03),
        ("a week", 2000, 12, 3, custom, 10, 0.03),
        ("a stock run", 300, 3, 1, [0], 12, 0.03),
        ("one size, mixed up", 1200, 1, 1, [0], 11, 1)]:
    plain, mended = (
        run(title + suffix, count, sizes, fabrics, alterations, noise, mislabeled, omitted=0.02,
            rework=rework)
        for suffix, rework in [("", None), (", with rework", (50, 10))])
    assert waiting_for_remake(mended) < waiting_for_remake(plain)
